// What the doorkeeper has found out about one dignitary, whether by asking or by blundering.
import ./cast { Dignitary, Holder, Topic }
import ./owner
import ./script
import ./shadow
import ./visit { Event }

pub type Entry {
  knows_subject: Bool = false,
  knows_pride: Bool = false,
  knows_sore_spot: Bool = false,
  knows_keepsake: Bool = false,
  bores: List<Topic> = [],
}

pub fn Entry.new() -> Entry { Entry {} }

// A shadow can't be offended before it first arrives, so it always shows its keepsake then.
pub fn Entry.note_event(edit self, event: Event) {
  if event == :shadow_arrives { @knows_subject = true }
  if event is :shadow_arrives | :they_meet { @knows_keepsake = true }
}

pub fn Entry.note_owner(edit self, reply: owner.Reply, needs_keepsake: Bool) {
  if reply == :is_delighted and needs_keepsake { @knows_keepsake = true }
  match reply {
    :begins_tale => @knows_subject = true
    :glows | :is_delighted => @knows_pride = true
    :is_stung => @knows_sore_spot = true
    :is_bored(topic) => @bores.push_unique(topic)
    else => {}
  }
}

pub fn Entry.note_shadow(edit self, reply: shadow.Reply, who: Dignitary) {
  :confides(secret) = reply else return
  match secret {
    :pride => @knows_pride = true
    :sore_spot => @knows_sore_spot = true
    :boredom => @bores = Topic.all.filter(topic => who.is_bored_by(topic))
  }
}

// Returns none while the page is blank.
pub fn Entry.text(self, who: Dignitary, holder: Holder) -> Text? {
  part = script.of(who)
  var notes = List<Text>()
  if @knows_subject { notes.push("Loves {part.tale.subject}.") }
  if @knows_pride { notes.push("Proud of {part.pride.point}.") }
  if @knows_sore_spot { notes.push("Never say \"{part.temper.sore_spot}\".") }
  if not @bores.is_empty() {
    notes.push("Bored by {@bores.map(topic => part.manner.name_of(topic)).join(" and ")}.")
  }

  if @knows_keepsake { notes.push(whereabouts(who, holder)) }
  if notes.is_empty() { return none }
  "(Your pocket-book, on the {who.title}: {notes.join(" ")})"
}

fn whereabouts(who: Dignitary, holder: Holder) -> Text {
  name = script.of(who).keepsake.name
  match holder {
    :shadow => "The shadow has {who.his} {name}."
    :you => "You have {who.his} {name}."
    :owner => "The {who.title} has {who.his} {name} back."
  }
}
