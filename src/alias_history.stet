// Which aliases apply when.
part of state

// The table as it stood at this revision.
pub fn State.aliases_at(self, revision: Int) -> Aliases {
  latest = @aliases.all().after(0).through(revision).reversed().limit(1).to_list()
  (_, upload) = latest.first() else return Aliases()
  upload.content.value
}
