// Reads the outline, saves the handout or its pages, and clears away old pages. No other module may
// use files, and the claims at the top of src/main.stet say which ones this may reach.
import cli
import file_details
import io
import system
import unix
import ./booklet { Page }
import ./messages { Failure, warn }
import ./paper

// A path of none is standard input.
pub fn read_outline(path: Path?) -> List<u8> {
  io.reader_or_stdin(path).read_all() catch e { fail Failure.unusable_file("{e}") }
}

// A path of none is standard output.
pub fn save_handout(svg: Str, out: Path?) {
  is_safe = may_save_handout_at(out) catch e { fail Failure.write_failed("{e}") }
  if not is_safe {
    fail Failure.unusable_file("--out names a file that isn't a handout, so choose another")
  }

  io.save_or_print(out, add => add(svg)) catch e { fail Failure.write_failed("{e}") }
}

spec fn was_free_or_plain(path: Path) -> Bool {
  any file_details.metadata(seen, follow) returned found {
    seen == path and not follow and (found?.kind else :file) is :file
  }
}

// It was removed, or was found to be missing or something that has to stay.
spec fn is_dealt_with(path: Path) -> Bool {
  io.remove(path, _) returned _
    or file_details.metadata(path, false) returned none
    or pages_may_replace_or_remove(path, _) returned false
}

// Saves talk.svg's pages as talk-1.svg, talk-2.svg and so on, clears away any old ones if it's
// asked to, and prints what it did.
pub fn save_pages(pages: [Page], out: cli.File, clear_old: Bool) {
  // Only pages are written, and none until every one's name has passed the check.
  claim before io.save_or_print(path, _) {
    last stem_of(out) returned named
      and (any at in 0..pages.size { path == page_path(named, at + 1) })
      and every at in 0..pages.size { may_save_page_at(page_path(named, at + 1)) returned true }
  }

  // A page is only saved where there was nothing, or a plain file.
  claim before io.save_or_print(path, _) { path is some(named) and was_free_or_plain(named) }

  // Nothing is removed unless that was asked for, and every new page has been saved.
  claim before io.remove(_, _) {
    clear_old
      and last stem_of(out) returned named
      and every at in 0..pages.size { io.save_or_print(page_path(named, at + 1)) returned _ }
  }

  // What's removed has a later number than the pages, with no free name in between.
  claim before io.remove(path, _) {
    last stem_of(out) returned named and any number: Int {
      number > pages.size
        and path == page_path(named, number)
        and every passed in pages.size + 1..=number {
          file_details.metadata(page_path(named, passed), false) returned some(_)
        }
    }
  }

  // Stopping here puts no leftover out of reach, since the count has none after this one.
  claim before io.remove(path, _) {
    last stem_of(out) returned named and any number: Int, end: Int {
      path == page_path(named, number)
        and number < end
        and file_details.metadata(page_path(named, end), false) returned none
        and every later in number + 1..end { is_dealt_with(page_path(named, later)) }
    }
  }

  // It has just been seen to be a plain file, and one that a page could replace.
  claim before io.remove(path, _) {
    last file_details.metadata(path, false) returned some(found)
      and found.kind is :file
      and last pages_may_replace_or_remove(path, found) returned true
  }

  stem = stem_of(out)
  var refused = List<Text>()
  for at in 0..pages.size {
    invariant if refused.is_empty() {
      every done in 0..at { was_free_or_plain(page_path(stem, done + 1)) }
    }

    is_safe = may_save_page_at(page_path(stem, at + 1)) catch e { fail Failure.write_failed("{e}") }
    if not is_safe { refused.push(page_name(stem, at + 1)) }
  }

  if not refused.is_empty() {
    problem = if refused.size == 1 { "isn't a page" } else { "aren't pages" }
    fail Failure.unusable_file("{refused.join(", ")} {problem}, so choose another --out")
  }

  for at, page in pages {
    io.save_or_print(page_path(stem, at + 1), add => add(page.svg)) catch e {
      print_names(stem, pages[..at], removed: [])
      fail Failure.write_failed("{e}")
    }
  }

  var removed = List<Int>()
  if clear_old {
    remove_leftovers(stem, pages.size, edit removed) catch e {
      print_names(stem, pages, removed)
      fail Failure.clear_failed("{e}")
    }
  }

  // This comes last, since printing to a closed pipe ends the program.
  print_names(stem, pages, removed)
}

// Removes the old pages after `last_page`. Even if it fails, `removed` gets the numbers that went.
fn remove_leftovers(stem: system.Setting, last_page: Int, edit removed: List<Int>) {
  var end = last_page + 1
  loop {
    invariant end > last_page
    invariant every passed in last_page + 1..end {
      file_details.metadata(page_path(stem, passed), false) returned some(_)
    }

    path = page_path(stem, end)
    found = file_details.metadata(path, follow: false) else break
    if found.kind is not :link | :folder and not pages_may_replace_or_remove(path, found) {
      warn("{page_name(stem, end)} isn't a page, so it wasn't removed")
    }

    end += 1
  }

  // The last goes first, so that a run which stops leaves no gap before those that remain.
  for number in reverse last_page + 1..end {
    invariant every later in number..end { is_dealt_with(page_path(stem, later)) }

    path = page_path(stem, number)
    found = file_details.metadata(path, follow: false) else continue
    if not pages_may_replace_or_remove(path, found) { continue }

    io.remove(path, durable: false)
    removed.push(number)

    // Without this, a power cut could undo one removal and keep the next, which would leave a gap.
    io.sync_parent(path)
  }
}

fn print_names(stem: system.Setting, pages: [Page], removed: [Int]) {
  for at, page in pages {
    Console.print(page_name(stem, at + 1) + if page.has_lesson { " (lesson)" } else { "" })
  }

  for number in removed.sorted() { Console.print("removed {page_name(stem, number)}") }
}

fn stem_of(out: cli.File) -> system.Setting {
  // It's --out, less at most its extension.
  claim result == out.setting() or out.setting().with_extension("") == result

  if not out.text().lower_ascii().ends_with(".svg") { return out.setting() }
  out.setting().with_extension("") else out.setting()
}

// These have the same body, but neither can be made from the other. Text can't become a Path with
// folders in it, and a Path prints talk-1.svg as ./talk-1.svg, which isn't what the teacher typed.
pub fn page_path(stem: system.Setting, number: Int) -> Path { "{stem}-{number}.svg" }
fn page_name(stem: system.Setting, number: Int) -> Text { "{stem}-{number}.svg" }

// Guards --out itself. It's only replaced if it's empty, or starts as a handout does, which no
// outline can. Neither a name nor the input says which file is the outline, since it may have been
// edited in a pipe.
fn may_save_handout_at(out: Path?) -> Bool {
  path = out else return true
  has_contents = io.stat(path) is some(stat) and stat.kind is :file and stat.size > 0
  if not has_contents { return true }

  opening = "<svg "
  io.open(path).read_exact(0, opening.size) is some(start) and start == opening.bytes
}

// Guards a new page's name. The teacher didn't type it, so anything of theirs may be there.
fn may_save_page_at(path: Path) -> Bool {
  found = file_details.metadata(path, follow: false) else return true
  pages_may_replace_or_remove(path, found)
}

// Guards whatever is at a new page's name or a leftover's. Only a page or an empty file may go.
// `found` describes the name itself, so a link never counts, wherever it leads.
fn pages_may_replace_or_remove(path: Path, found: unix.Metadata) -> Bool {
  claim if succeeds and result {
    found.kind is :file and (found.size == 0 or paper.starts_as_page returned true)
  }

  if found.kind is not :file { return false }
  if found.size == 0 { return true }

  size = min(found.size, paper.longest_opening)
  io.open(path).read_exact(0, size) is some(start) and paper.starts_as_page(start)
}
