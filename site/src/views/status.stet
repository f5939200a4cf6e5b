// One line that says what's left to do, or what's wrong.
import ../game
import ../rules/clash { Clash }

pub view Status() {
  <p role="status" class.clashing={not game.clashes.is_empty()}>
    if game.is_solved {
      "Both books are in order."
    } else if game.clashes.first() is some(clash) {
      {complaint(clash)}
    } else {
      {work_left()}
    }
  </p>
}

fn complaint(clash: Clash) -> Text {
  pages = "Pages {clash.upper + 1} and {clash.lower + 1}"
  match clash.column {
    some(column) => "{pages} are out of order at letter {column + 1}."
    none => "{pages} have the same heading."
  }
}

fn work_left() -> Text {
  pages = game.board.books.count(book => book is none)
  smudges = game.board.columns.sum(column => column.spare.size)
  var jobs = List<Text>()
  if pages > 0 { jobs.push("{pages.with_noun("page", "pages")} to file") }
  if smudges > 0 {
    jobs.push("{smudges.with_noun("smudge", "smudges")} to restore")
  }

  jobs.join(", ")
}
