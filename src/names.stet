// What a file's name says about it.
import ./routes { name_of }

// A repaired page is first written beside the page, under a name that begins with this.
pub const draft_prefix = ".relink-"

const page_extensions: List<Text> = [".md", ".markdown"]

const backup_endings: List<Text> = [
  "~", "#", ".bak", ".backup", ".old", ".orig", ".save", ".swp", ".tmp", ".temp",
  "___jb_old___", "___jb_tmp___",
]

pub fn is_page(path: Str) -> Bool {
  lower = path.lower_ascii()
  page_extensions.any(extension => lower.ends_with(extension))
}

pub fn is_draft(path: Str) -> Bool { name_of(path).starts_with(draft_prefix) }

// Links never follow a file to such a name, however long it stays there.
pub fn is_ignored(path: Str, is_folder: Bool) -> Bool {
  claim if name_of(path).starts_with(".") { result }
  claim if not is_folder and name_of(path).ends_with("~") { result }

  name_of(path).starts_with(".") or (not is_folder and is_backup(name_of(path)))
}

// True if both are pages' names, or they have the same extension.
pub fn are_of_one_kind(a: Str, b: Str) -> Bool {
  claim if a == b or (is_page(a) and is_page(b)) { result }

  (is_page(a) and is_page(b)) or extension_of(a) == extension_of(b)
}

fn extension_of(path: Str) -> Str { name_of(path).cut_last('.').1 else "" }

fn is_backup(name: Str) -> Bool {
  if is_page(name) { return false }
  lower = name.lower_ascii()
  backup_endings.any(ending => lower.ends_with(ending))
    or page_extensions.any(extension => has_suffix_after(lower, extension))
}

// True of a.md.1 and a.md-20270106, but not of a.mdx.
fn has_suffix_after(name: Str, extension: Str) -> Bool {
  name.cut_text(extension) is (_, some(rest)) and rest.get(0) is some(next) and not next.is_letter()
}

expect is_page("x/a.md") and is_page("A.Markdown") and not is_page("a.md/b")
expect are_of_one_kind("a.png", "x/b.png") and not are_of_one_kind("a.md", "x.md/tmp")

test "backups and hidden files are ignored" {
  expect is_ignored(
    each("x/a.md~", "#a.md#", "x/.a.md", "a.BAK", "a.md.1", "a.png___jb_old___"),
    false,
  )
  expect not is_ignored(each("a.md", "old.md", "a.md.md", "a.mdx", "a.png", "a.md.d/b"), false)
  expect is_ignored(".git", true) and not is_ignored("docs.old", true)
}
