service "Notes" at "https://api.notes.example"

/// Adds a note.
operation addNote POST "/notes" {
  request: Note
  response 201: Note
}

type Note = {
  server id: int(1..)   # only the server sets it
  title: text(1..80)
  tags?: list of text   # optional
}
