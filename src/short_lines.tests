// A request to wait, a goodbye, thanks or an offer of a seat, with a name anywhere in it.
import ./caller { Caller, Form }
import ./cast { Dignitary }
import ./testing/listeners { hearings }
import ./testing/names { own_names }
import ./remark { Remark }

const short_lines: List<Text> = [
  "one moment",
  "just a moment",
  "just a minute",
  "excuse me",
  "bear with me",
  "goodbye",
  "good night",
  "have a good night",
  "see you later",
  "thanks",
  "thank you",
  "thank you very much",
  "have a seat",
  "take my stool",
  "do sit down",
  "be seated",
  "won't you sit down",
  "would you like a chair",
]

fn names_of(caller: Caller) -> List<Text> {
  match caller.form {
    :owner => own_names(caller.who)
    :shadow => ["shadow", "my dear shadow", "{caller.who.name}'s shadow", caller.title()]
  }
}

// Returns the line with the name in each place, and with each choice of commas around it.
fn with_name(line: Str, name: Str) -> List<Text> {
  words = line.words().list()
  var lines = List<Text>()
  for at in 0..=words.size {
    before = words[..at].join(" ")
    rest = words[at..].join(" ")
    lines.append(["{before} {name} {rest}", "{before}, {name} {rest}"])
    lines.append(["{before} {name}, {rest}", "{before}, {name}, {rest}"])
  }

  lines
}

fn with_please(line: Str) -> List<Text> { ["{line}", "please {line}", "{line}, please"] }

test "a short line calls whoever it names, and nobody from another pair" {
  caller = Caller { who: each(Dignitary.all), form: each(Form.all) }
  others = Dignitary.all.filter(who => who != caller.who).map(who => Caller { who, form: :owner })
  for plain in short_lines.flat_map(line => with_please(line)) {
    for line in names_of(caller).flat_map(name => with_name(plain, name)) {
      remark = Remark(line)
      expect (line, caller.is_called_by(remark)) == (line, true)
      expect (line, others.any(other => other.is_called_by(remark))) == (line, false)
    }
  }
}

test "a short line means what it would with no name and no commas" {
  who = each(Dignitary.all)
  for plain in with_please(each(short_lines)) {
    meaning = hearings(plain.replace(",", ""), who)
    for line in with_name(plain, who.title) {
      expect (line, hearings(line, who).by_owner) == (line, meaning.by_owner)
    }

    for line in with_name(plain, "shadow") {
      expect (line, hearings(line, who).by_shadow) == (line, meaning.by_shadow)
    }
  }
}

test "a line that only mentions someone beside a short line doesn't call them" {
  caller = Caller { who: each(Dignitary.all), form: each(Form.all) }
  name = caller.name()
  for short in short_lines {
    for line in ["{short} and mind the {name}", "{short} your {name}", "{short}", "please {name}"] {
      expect (line, caller.is_called_by(Remark(line))) == (line, false)
    }
  }
}
