// Uploading music lists, and the limits on an upload's texts and sizes.
import json
import server/scenarios
import ../main { with_server }
import ./helpers/people { new_officer, new_producer }
import ./helpers/sending { concert, magazine, monday, one_cue }

with scenarios

test "an upload is told what's missing, even in a borrowed segment" {
  with_server(() => {
    pat = new_producer()
    expect pat.put("/programs/acme/magazine", magazine).json_at("flags")
      == `[{"problem":"no_music_list","program":"acme/concert"}]`
    expect pat.put("/programs/acme/concert", concert).int_at("revision") == 2

    again = pat.put("/programs/acme/magazine", magazine)
    expect again.int_at("revision") == 2
    expect again.json_at("flags.0.problem") == `"no_composer"` and again.int_at("flags.size") == 1
  })
}

test "a corrected list keeps its earlier versions" {
  with_server(() => {
    pat = new_producer()
    expect pat.put("/programs/acme/concert", concert).status() == 200
    expect pat.put("/programs/acme/concert", concert.replace("Aria", "Air")).status() == 200

    title = "content.music.0.piece.title"
    expect pat.get("/programs/acme/concert").text_at(title) == "Air"
    expect pat.get("/programs/acme/concert?revision=1").text_at(title) == "Aria"
    expect pat.get("/programs/acme/concert?revision=0").status() == 404
    expect pat.get("/programs/acme/concert?revision=3").status() == 400
    expect pat.get("/programs/acme/con").status() == 404
  })
}

test "a list that overruns or closes a loop is refused, and isn't saved" {
  with_server(() => {
    pat = new_producer()
    overrun = pat.put("/programs/acme/concert", concert.replace(`"at":0`, `"at":1`))
    expect overrun.status() == 400 and overrun.text_at("field") == "music[0]"
    expect pat.put("/programs/acme/short", magazine.replace("1800", "899")).status() == 400

    expect pat.put("/programs/acme/magazine", magazine).status() == 200
    back = `{"at":100,"seconds":9,"program":"acme/magazine","from":600}`
    looped =
      pat.put("/programs/acme/concert", `{"seconds":600,"music":[],"segments":[` + back + "]}")
    expect looped.status() == 409 and looped.text_at("error") == "too_nested"
    expect looped.contains("acme/concert")
    expect pat.get("/programs/acme/concert").status() == 404
  })
}

type Space = Int where 0 <= it < 8
type Spaces = List<Space> where it.size <= 100

const spaces: List<Text> = [
  " ",
  "\t",
  "\r\n",
  "\u{b}",
  "\u{a0}",
  "\u{200b}",
  "\u{3000}",
  "\u{feff}",
]

// Each optional text of an upload: its path, its name, and a body with @ where that field goes.
fn optional_texts() -> List<(Text, Text, Text)> {
  (list, composer) = ("/programs/acme/bed", `{"title":"Bed","composers":[{},{@}]}`)
  cut = `{"starts_at":"2026-10-05T09:00:00Z","seconds":5,@}`
  [
    (list, "performer", one_cue(60, `{"title":"Bed",@}`)),
    (list, "name", one_cue(60, composer.replace("@", `"society":"BMI",@`))),
    (list, "society", one_cue(60, composer.replace("@", `"name":"B. Writer",@`))),
    (monday, "reason", `{"airings":[],"interruptions":[` + cut + "]}"),
  ]
}

test "any optional text is left out if it's blank, and else kept as sent" (picks: Spaces) {
  set_time_limit(120s)
  blank = picks.map(pick => copy spaces[pick]).join("")
  with_server(() => {
    olga = new_officer()
    for (path, name, body) in optional_texts() {
      for text in [copy blank, " ".repeat(300)] {
        receipt = olga.put(path, body.replace("@", "\"{name}\":{json.quote(text)}"))
        expect receipt.status() == 200 and not olga.get(path).body.contains("\"{name}\"")
        expect olga.put(path, body.replace(",@", "")).body == receipt.body
      }

      filled = "\"{name}\":{json.quote("{blank.first_bytes(298)}x ")}"
      expect olga.put(path, body.replace("@", filled)).status() == 200
      expect olga.get(path).body.contains(filled)
    }
  })
}

test "a text of over 300 bytes is refused, even if it's blank" {
  text = each(" ".repeat(301), "\u{3000}".repeat(101), "x".repeat(301))
  with_server(() => {
    olga = new_officer()
    title: (Text, Text, Text) = ("/programs/acme/bed", "title", one_cue(60, "\{@}"))
    for (path, name, body) in optional_texts() + [title] {
      refusal = olga.put(path, body.replace("@", "\"{name}\":{json.quote(text)}"))
      expect refusal.status() == 400 and refusal.text_at("field").ends_with(".{name}")
    }
  })
}

test "an upload may have just as many composers, cues and interruptions as can be stored" {
  with_server(() => {
    (olga, list) = (new_officer(), "/programs/acme/bed")
    cue = `{"at":0,"seconds":60,"piece":{"title":"Bed"}}`
    cut = `{"starts_at":"2026-10-05T09:00:00Z","seconds":5}`
    limits: List<(Text, Text, Text, Size)> = [
      (list, one_cue(60, `{"title":"Bed","composers":[@]}`), `{}`, 50),
      (list, `{"seconds":60,"music":[@]}`, cue, 1_000),
      (monday, `{"airings":[],"interruptions":[@]}`, cut, 1_000),
    ]

    for (path, body, item, limit) in limits {
      items = List.filled(limit, item).join(",")
      expect olga.put(path, body.replace("@", items)).status() == 200
      expect olga.put(path, body.replace("@", "{items},{item}")).status() == 400
    }
  })
}
