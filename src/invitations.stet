// An owner's invitations.
