// Saves the sound and the sampler without costing the user a file. An output is refused if:
// - it would replace the den, or anything else that's worth keeping (`refuse_overwriting`)
// - it's the same file as the other output (`refuse_sharing`)
// - it can't be saved, which is found by trying (`trial_save`)
//
// `vet` asks all of that about both outputs before either is written. A run can take minutes, in
// which a name may come to mean another file. So it's all asked again about the sampler once the
// sound is saved, and about each output just before its draft is put in place.
import cli
import file_changes
import io
import ./den
import ./score { Score }
import ./wav

// `den_file` is the file that the den is kept in, if that's known.
pub type Outputs { sound: Path, sampler: Path, den_file: io.Stat? }

pub fn vet(sound: Path, sampler: Path, den_file: io.Stat?) -> Outputs {
  refuse_overwriting(sound, den_file)
  refuse_overwriting(sampler, den_file)
  refuse_sharing(sound, sampler)
  if trial_save(sound) is :in_place { try_sound_in_place(sound) }
  if trial_save(sampler) is :in_place { try_sampler_in_place(sampler) }
  Outputs { sound, sampler, den_file }
}

pub fn Outputs.save_sound(self, canon: Score) { @save(:sound(canon), @sound, @sampler) }

// Returns whether the sampler went to standard output.
pub fn Outputs.save_sampler(self, svg: Str) -> Bool {
  // Some names only show that they're one file once the sound exists, as a link to nothing does.
  refuse_sharing(@sampler, @sound)
  refuse_overwriting(@sampler, @den_file)

  is_printed = is_stream(@sampler, "/dev/stdout")  // The save may put another file at that name.
  @save(:sampler(svg), @sampler, @sound)
  is_printed
}

// The sound is recorded as it's saved, so that it's never all in memory.
type Contents = sound(read Score) | sampler(Str)

fn Outputs.save(self, contents: Contents, output: Path, other_output: Path) {
  match trial_save(output) {
    :by_draft(_) => @save_by_draft(contents, output, other_output)
    :in_place => save_in_place(contents, output)
  }
}

fn save_in_place(contents: Contents, output: Path) {
  match contents {
    :sound(canon) => io.save_with(output, add => wav.record(canon, add))
    :sampler(svg) => io.save(output, svg)
  }
}

// The draft is whole and on the disk before the old file is judged, so only a rename is left.
fn Outputs.save_by_draft(self, contents: Contents, output: Path, other_output: Path) {
  file_changes.save_by_writer(output, draft => {
    claim if succeeds {
      file_changes.Writer.sync returned _ and after file_changes.Writer.sync returned _ {
        refuse_overwriting(output, @den_file) returned _
      }
    }

    match contents {
      :sound(canon) => wav.record(canon, bytes => draft.add(bytes))
      :sampler(svg) => draft.add(svg)
    }

    draft.sync()
    refuse_sharing(output, other_output)
    refuse_overwriting(output, @den_file)

    // The output may have become a link to some other file than the draft's.
    if trial_save(output) != :by_draft(draft.name) { fail io.error(output, :changed) }
  })
}

// An old output may hold gigabytes, so only this much of it is searched for a snake.
const searched_bytes = 1 << 20

// A den's file isn't always known, and an output may be any file at all, so its contents count too.
fn refuse_overwriting(output: Path, den_file: io.Stat?) {
  claim if succeeds { stat_unless_den(output, den_file) returned _ }

  existing = stat_unless_den(output, den_file) else return
  if existing.kind is not :file or existing.size == 0 { return }

  opened = io.open(output)
  start = opened.reader(max_bytes: searched_bytes).read_all()
  if holds_a_den(start) {
    fail cli.invalid("snakes", "{output} holds a den, so it can't be an output")
  }

  if not is_wav_or_svg(start) and not is_added_to(output) {
    fail cli.invalid("snakes", "{output} isn't a WAV or an SVG, so it won't be replaced")
  }
}

// The first step of `refuse_overwriting`. Returns what's at the output's name, if anything, and
// fails if that's the den's own file.
fn stat_unless_den(output: Path, den_file: io.Stat?) -> io.Stat? {
  claim if succeeds {
    io.stat(output) called and every io.stat(_) returned found {
      if found is some(existing) and den_file is some(file) {
        (file.device, file.inode) != (existing.device, existing.inode)
      }
    }
  }

  existing = try io.stat(output)
  if den_file is some(file) and file.is_same_file(existing) {
    fail cli.invalid("snakes", "{output} is the den itself")
  }

  existing
}

// Text has no zero bytes. A WAV's header does, so samples that spell a snake by chance aren't seen.
fn holds_a_den(start: [u8]) -> Bool { den.has_a_snake(start.cut(0).0.utf8_lossy()) }

fn is_wav_or_svg(start: [u8]) -> Bool {
  (start.starts_with("RIFF") and start.slice(8, 12) == "WAVE".bytes)
    or start.starts_with("<svg")
    or start.starts_with("<?xml")
}

// `io.save` adds to the file of standard output or error if it's given a descriptor's name. By any
// other name, it replaces that file too.
fn is_added_to(path: Path) -> Bool {
  spelling = "{path}"
  names = spelling.split('/').filter(name => name is not "" | ".")
  spelling.starts_with("/")
    and names is ["dev", "stdin" | "stdout" | "stderr"] | ["dev", "fd", _]
    and (is_stream(path, "/dev/stdout") or is_stream(path, "/dev/stderr"))
}

// A terminal or /dev/null doesn't count, since there's no file there for the story to spoil.
fn is_stream(path: Path, stream: Path) -> Bool {
  printed = io.stat(stream) else return false
  printed.kind is not :char_device and io.stat(path) is some(file) and file.is_same_file(printed)
}

fn refuse_sharing(output: Path, other_output: Path) {
  // Unlike is_same_file, this also compares files that don't exist yet.
  is_same_place = io.is_within(output, other_output) and io.is_within(other_output, output)
  if is_same_place or io.is_same_file(output, other_output) {
    fail cli.invalid("snakes", "the sound and the sampler need a file each, but {output} is both")
  }
}

// A save writes a hidden draft and renames it to `replaced`, which is where any links lead. A path
// in /dev or /sys can only be written in place.
type Saving = by_draft(replaced: Text) | in_place

type Abandoned { name: Text }

// Begins a save and abandons it, to find out how it would be done. So it fails for a missing
// folder, a folder's name or a lack of permission. A save in place can't be abandoned, so that's
// tried by the next two functions.
fn trial_save(path: Path) -> Saving {
  file_changes.save_by_writer(path, draft => fail Abandoned { name: draft.name }) catch failure {
    match failure {
      Abandoned(save) => return :by_draft(save.name)
      io.Error { reason: :invalid, .. } => {}
      io.Error(e) => fail io.error(path, e.reason)  // `e` may name where a link leads.
    }
  }

  :in_place
}

// In place, `io.save_with` drops the sound for /dev/null, and refuses any other name.
fn try_sound_in_place(path: Path) {
  io.save_with(path, _ => {})
}

// A device is tried by writing nothing to it, but that would empty a file.
fn try_sampler_in_place(path: Path) {
  if is_stream(path, "/dev/stdout") { return }

  if io.stat(path)?.kind != :file {
    io.save(path, "")
  } else if FileInfo.check_access(path, :write) is :failed(reason) {
    fail io.error(path, reason)
  }
}
