// The forms that start a job, change its details, and hand it to someone else.
import editing { Draft }
import router
import ../../share/job { JobDetails }
import ../../src/jobs
import ../../src/people
import ./form_parts { Field, FormButtons, FormDialog }

pub view NewJobDialog(on.close) {
  var draft = Draft<JobDetails>.blank()

  <FormDialog title="New job" on.close={on.close()}>
    <form
      edits={edit @draft}
      key={1}
      on.submit={
        id = await Server.jobs.add(form)
        router.push("/jobs/{id}")
      }
    >
      <JobFields details={edit @draft}/>
      <FormButtons save="Start job" on.cancel={on.close()}/>
    </form>
  </FormDialog>
}

pub view EditJobDialog(id: Text, details: JobDetails, on.close) {
  var draft = Draft.of(details)

  <FormDialog title="Job details" on.close={on.close()}>
    <form
      edits={edit @draft}
      key={id}
      on.submit={
        await Server.jobs.update(id, form)
        on.close()
      }
    >
      <JobFields details={edit @draft}/>
      <FormButtons save="Save" on.cancel={on.close()}/>
    </form>
  </FormDialog>
}

view JobFields(edit details: Draft<JobDetails>) {
  <Field label="Customer" value={edit @details.customer} required/>
  <Field label="Job" value={edit @details.title} placeholder="Kitchen" required/>
  <label>
    "Notes, which aren't on the quote" <textarea rows="3" value={edit @details.notes}></textarea>
  </label>
}

pub view HandOverDialog(id: Text, on.close) {
  live everyone = Server.people.list()

  <FormDialog title="Hand this job over" on.close={on.close()}>
    <form
      on.submit={
        await Server.jobs.hand_over(id, form)
        on.close()
      }
    >
      <label>
        "To"
        <select name="estimator_id" required>
          <option value="">"Choose someone"</option>
          for person in @everyone else [] if not (person.is_invited or person.is_disabled) {
            <option value={person.id}>{person.name}</option>
          }
        </select>
      </label>
      <FormButtons save="Hand over" on.cancel={on.close()}/>
    </form>
  </FormDialog>
}
