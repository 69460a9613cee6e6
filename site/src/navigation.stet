pub table Chapter | label: Str {
  island          | "Island"
  members         | "Members"
}

pub var chapter = Chapter.island

pub fn open(next: Chapter) { @chapter = next }
