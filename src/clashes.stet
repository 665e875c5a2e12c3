// Whether an output would replace the input or the other output. This is a part of main, since
// package.stet lets no other module look at files.
part of main

const same_outputs = "--out and --gave-way are the same file"

// Says what's wrong, if two of them are one file. An output that has no path goes to its stream.
fn find_clash(input: Path, out: Path?, list: Path?) -> Str? {
  if would_replace(out, input) { return "--out is the input" }
  if would_replace(list, input) { return "--gave-way is the input" }
  if would_replace(out, list) or would_create_one_file(out, list) { return same_outputs }
  if out is none and would_replace_stream(list, "/dev/stdout") {
    return "--gave-way is standard output"
  }

  if list is none and would_replace_stream(out, "/dev/stderr") { return "--out is standard error" }
  none
}

// Whether saving to `output` would replace `other`, a file that's already there. Devices and pipes
// may be shared.
fn would_replace(output: Path?, other: Path?) -> Bool {
  (some(first), some(second)) = (output, other) else return false
  io.is_same_file(first, second) and io.stat(first)?.kind == :file
}

// Whether it would replace the file that a stream is redirected to. Links are let through, since
// one such as /dev/stderr is written through the stream, and replaces nothing.
fn would_replace_stream(output: Path?, stream: Path) -> Bool {
  path = output else return false
  io.stat_no_follow(path)?.kind != :link and would_replace(path, stream)
}

// Whether they're two names for a file that isn't there yet. A save follows a link that leads to
// nothing.
fn would_create_one_file(output: Path?, other: Path?) -> Bool {
  (some(first), some(second)) = (output, other) else return false
  {
    if io.stat(first) is not none or io.stat(second) is not none { return false }
    (one, two) = (file_details.resolve_link(first), file_details.resolve_link(second))
    io.is_within(one, two) and io.is_within(two, one)
  } catch _ {
    false  // A path that can't be followed can't be saved to either, and the save reports that.
  }
}
