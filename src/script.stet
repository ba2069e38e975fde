// The shape of a dignitary's part: all the prose and vocabulary that is theirs alone.
import ./cast { Dignitary, Topic }
import ./owner { passages_in_tale }
import ./scripts/admiral
import ./scripts/architect
import ./scripts/astronomer
import ./scripts/chancellor
import ./vocabulary { Vocabulary }

pub data Script {
  manner: Manner,
  tale: Tale,
  temper: Temper,
  pride: Pride,
  shadow: ShadowVoice,
  keepsake: Keepsake,
  meeting: Meeting,
}

// How the owner comes, goes and makes small talk.
pub data Manner {
  names: Vocabulary,  // Each calls them. A name comes before any that it begins with.
  entrance: Text,
  return_visit: Text,
  exit: Text,
  greeting: Text,
  work: Text,  // This names their job as a topic.
  work_words: Vocabulary,
  on_work: Text,
  on_weather: Text,
  on_court: Text,
  on_shadows: Text,
  on_self: Text,
  on_lost_property: Text,  // You have shown them someone else's keepsake.
  will_wait: Text,
  wont_wait_again: Text,
  puzzled: List<Text>,  // These are used in turn, and each hints at a way forward.
}

// What they would happily talk about all night.
pub data Tale {
  subject: Text,
  subject_words: Vocabulary,   // Any of these starts the tale.
  subject_itself: Vocabulary,  // Repeating this doesn't show that you were listening.
  passages: List<Passage>,
} where passages.size == passages_in_tale

// A minute of the tale. It ends on something that's worth asking about, which `hook` names.
pub data Passage { hook: Text, text: Text }

pub fn Passage.new(hook: Str, text: Str) -> Passage { Passage { hook, text } }

// How they take offense, and how they come round. Each rebuke says that an apology would mend it.
pub data Temper {
  sore_spot: Text,
  sore_words: Vocabulary,
  stung: Text,
  insulted: Text,
  unsure: Text,  // They can't tell whether a remark was kind or unkind.
  cold: Text,
  forgiving: Text,
  offended_return: Text,
  fond_return: Text,
}

// What they like to be admired for, and the moment in the tale when they fear that they look a
// fool.
pub data Pride {
  point: Text,
  praise_words: Vocabulary,
  glowing: Text,
  doubt: Text,
  still_doubting: Text,  // This hints at the right praise.
  plain_words: Text,     // After a mixed remark, this gives praise that would do, in single quotes.
  reassured: Text,
  delighted: Text,
}

// What their shadow says.
pub data ShadowVoice {
  entrance: Text,
  slip: Text,  // This gives away the subject.
  on_subject: Text,
  on_pride: Text,
  on_sore_spot: Text,
  on_boredom: Text,
  on_itself: Text,
  comforted: Text,        // It settles down, at the first kindness of a visit.
  leaving_pleased: Text,  // A kindness came with a goodbye. A secret or the keepsake may follow.
  hurt: Text,
  puzzled: Text,
}

// What they dropped, and their shadow picked up.
pub data Keepsake {
  name: Text,
  words: Vocabulary,  // Any of these names it.
  carried: Text,      // The shadow arrives with it, and invites you to ask.
  entrusted: Text,    // The shadow hands it to you.
  moment: Text,       // The shadow says when they'll take it back.
  disowned: Text,     // It's too soon, and they hint at the right moment.
  cherished: Text,    // They take it back, and say what it means to them.
  honor: Text,        // The ceremony honors you for giving it back.
}

// The state visit, and the glimpse that you get of the pair on the next evening.
pub data Meeting { ceremony: Text, afterward: Text }

// Why the Chancellor won't stay past nine minutes without his candle.
pub data Bell {
  warning: Text,  // He says this as his doubt is settled.
  exit: Text,
  wanted: Text,  // His shadow says this.
}

pub const bell = chancellor.bell

// These are in the order of Dignitary's cases.
const scripts: List<Script> = [admiral.part, architect.part, astronomer.part, chancellor.part]

pub fn of(who: Dignitary) -> read Script { scripts[Int(who)] }

pub fn Manner.name_of(self, topic: Topic) -> Text {
  match topic {
    :work => @work
    :weather => "the weather"
    :court => "court gossip"
  }
}
