import ../../src/quotes { Status }

pub table status_label(status: Status) -> Str {
  :open     => "Open"
  :accepted => "Accepted"
  :declined => "Declined"
  :replaced => "Replaced"
}

pub view StatusBadge(status: Status) {
  <span
    class="badge"
    class.warning={status is :open}
    class.success={status is :accepted}
    class.danger={status is :declined}
  >
    {status_label(status)}
  </span>
}
