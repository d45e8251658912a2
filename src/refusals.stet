// The last sighting that got each file refused, which is kept since that file may come back after
// others. It's also saved, so that a restart can't forget it. It goes in the commands folder, since
// that's this advisor's alone, and nobody clears it out.
part of sightings

// `known` goes by the file's name, and has no entry until the saved refusal has been looked for.
type Refusals { folder: Path, known: Map<Text, Sighting?> = Map() }

// This is far more than a saved sighting takes.
const max_saved_bytes = 1024

fn Refusals.note(edit self, name: Str, sighting: Sighting) {
  if is_dated_ahead(sighting.modified, sighting.earliest) { @known[name] = sighting }
}

fn Refusals.last(edit self, name: Str) -> Sighting? {
  if not @known.has(name) { @known[name] = @saved(name) }
  @known[name]
}

// It goes by what's on the disk, so it makes up for a failed save or a folder that was removed.
fn Refusals.keep_saved(edit self, name: Str) {
  claim before io.save(path, _, _) { path == (old self).file(name) }
  claim never uses files except [files.read, io.save]

  // If the saved one has yet to be read, `Sightings.note` fails too, so there's no newer one.
  refusal = (@last(name) catch _ { none }) else return
  if @saved(name) != refusal { io.save(@file(name), json.encode(refusal)) }
}

// Returns none if the file is missing or damaged. One that can't be read may hold a refusal, so
// that fails.
fn Refusals.saved(self, name: Str) -> Sighting? {
  json.try_decode<Sighting>(try small_files.read(@file(name), max_saved_bytes))
}

fn Refusals.file(self, name: Str) -> Path { "{@folder}/.{name}.refused" }
