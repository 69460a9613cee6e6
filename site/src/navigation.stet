// Which of the page's chapters is open.
import ./voyage

pub table Chapter | label: Str {
  island          | "Island"
  staying         | "How long they stayed"
  members         | "Members"
}

pub var chapter = Chapter.island

pub fn open(next: Chapter) {
  voyage.pause()
  @chapter = next
}
