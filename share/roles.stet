// Each account has one role, which is saved as its rank. Being an author or a reviewer isn't a
// role, since the same person is one on this manuscript and the other on the next.

pub table Role    | rank: Int | label: Str        | with_article: Str {
  member          | 0         | "Member"          | "a member"
  editor          | 1         | "Editor"          | "an editor"
  managing_editor | 5         | "Managing editor" | "a managing editor"
}

pub fn with_rank(rank: Int) -> Role {
  if rank >= Role.managing_editor.rank { return :managing_editor }
  if rank >= Role.editor.rank { :editor } else { :member }
}
