// Writes the header, and decides which files `-o` may replace.
part of main

// What a save was refused for.
table Overwrite | what: LogLine {
  patterns      | "the patterns"
  not_a_header  | "a file that decodegen didn't write"
}

// These are written to and never replaced, even if the shell has sent them to a regular file.
const standard_streams: List<Str> = [
  "/dev/stdout", "/dev/fd/1", "/proc/self/fd/1", "/dev/stderr", "/dev/fd/2", "/proc/self/fd/2",
]

spec fn may_be_lost(contents: [u8]) -> Bool {
  contents.is_empty() or contents.starts_with("/* Generated by decodegen.")
}

// Saves the header to `out`, or prints it if that's none.
fn write_header<E>(out: Path?, patterns: Path, make_header: fn() -> Text fails E) {
  // The pattern file isn't replaced.
  claim before io.save_or_print(saved, _) {
    if saved is some(path) { io.is_same_file(path, patterns) returned false }
  }

  // Nor is anything else that was written by hand. Before it saves, it has found that the path is a
  // standard stream or a link to one, that no regular file is there, or what the file holds.
  claim before io.save_or_print(saved, _) {
    if saved is some(path) {
      standard_streams.has(path.display())
        or (any file_details.link_target(link) returned target {
          link == path and standard_streams.any(name => name.bytes == target)
        })
        or (last io.stat(path) returned found and found?.kind != :file)
        or every contents: List<u8> {
          if io.holds(path.display(), contents) { may_be_lost(contents) }
        }
    }
  }

  if out is some(path) and io.is_same_file(path, patterns) { fail Overwrite.patterns }
  header = make_header()

  // This comes last, since the file may have changed while the header was being made.
  if out is some(path) { check_replaceable(path) }
  io.save_or_print(out, add => add(header))
}

// Fails unless a save would replace nothing, an empty file or a header.
fn check_replaceable(path: Path) {
  if is_standard_stream(path) or io.stat(path)?.kind != :file { return }

  var start = List.filled(c_header.signature.size, u8(0))
  size = io.open(path).read_at(0, edit start)
  if size > 0 and start[..size] != c_header.signature.bytes { fail Overwrite.not_a_header }
}

fn is_standard_stream(path: Path) -> Bool {
  if standard_streams.has(path.display()) { return true }

  // If it's no link, or one that can't be read, it gets the same look as any other file.
  target = file_details.link_target(path) catch _ { return false }
  standard_streams.any(name => name.bytes == target)
}
