// What the server answers to a search: where it finds a word, and what it quotes.
// search_screen.tests has what the journal then shows.
import calls { Edit }
import server/scenarios { TestClient }
import ./main { play }
import ./office { approve, go_to, lock, open_office, rate, rename, revise, reword, withdraw, write }
import ./search { Hit, Source, Wanted }

// Where the reader is shown that word, if they find it at all.
fn source_of(reader: TestClient, id: Str, word: Str) -> Source? {
  shown = reader.send(Server.search.passages([Wanted { id, spellings: [word] }]))
  expect reader.send(Server.search.hits([id], [word])).size == shown.size
  shown.first()?.source
}

test "each word may be in a different place, but isn't found across two" with scenarios {
  play(() => {
    team = open_office()
    (gold, ships) = (
      write(team.ann, "Gold", "2027-12-01", "The YEN is weak"),
      write(team.bo, "Ships", "2027-12-01", "Freight"),
    )
    rate(team.cy, gold, :sound, note: "Storage")
    rate(team.di, gold, :sound, note: "Liquidité")
    lock(team.chair, gold)
    sought: List<Text> = ["liquidite", "weakstorage", "tora", "cy", "yen"]
    expect team.chair.send(Server.search.hits([ships, gold, "missing"], sought))
      == [Hit { id: gold, spellings: ["liquidite", "tora", "yen"] }]
  })
}

test "a passage is from the reasoning, or else from the first note by its rater's name"
    with scenarios {
  play(() => {
    team = open_office()
    id = write(team.ann, "Gold", "2027-12-01", "The yen is weak.")
    for rater in [team.cy, team.di] { rate(rater, id, :sound, note: "Yen and storage.") }
    lock(team.chair, id)
    (cy, di, first) =
      each(("Cy", "Di", "Cy"), ("Zoe", "Di", "Di"), ("Zoe", "di", "di"), ("Émile", "Fay", "Émile"))
    rename(team.chair, "cy", cy)
    rename(team.chair, "di", di)
    expect source_of(team.ann, id, "yen") == :reasoning
    expect source_of(team.ann, id, "storage") == :note(first)
  })
}

test "a note is only its rater's to find, unless it's locked" with scenarios {
  play(() => {
    team = open_office()
    id = write(team.ann, "Gold", "2027-03-03", "The yen is weak.")
    rate(team.cy, id, :weak, note: "Storage will cost us.")
    match each("open", "withdrawn", "closed") {
      "withdrawn" => withdraw(team.ann, id)
      "closed" => go_to("2027-03-03")
      else => {}
    }

    expect source_of(team.cy, id, "storage") == :note("cy")
    for reader in [team.ann, team.di, team.chair] {
      expect source_of(reader, id, "storage") is none
    }
  })
}

test "earlier wordings and their notes are left out, even for their writers" with scenarios {
  play(() => {
    team = open_office()
    id = write(team.ann, "Ships", "2027-12-01", "Freight is rising.")
    rate(team.cy, id, :weak, note: "Storage will cost us.")
    reword(team.ann, id, "Tankers are scarce.")
    if each(false, true) {
      approve(team, id, version: 2)
      lock(team.chair, id, version: 2)
    }

    for reader in [team.ann, team.cy, team.chair] {
      expect source_of(reader, id, "tankers") == :reasoning
      expect source_of(reader, id, "freight") is none and source_of(reader, id, "storage") is none
    }
  })
}

test "an adviser finds nothing in another's, even with its id" with scenarios {
  play(() => {
    team = open_office()
    id = write(team.ann, "Gold", "2027-12-01", "The yen is weak.")
    for rater in [team.cy, team.di] { rate(rater, id, :sound, note: "Storage will cost us.") }
    lock(team.chair, id)
    expect source_of(team.bo, id, "yen") is none and source_of(team.bo, id, "storage") is none
  })
}
