// The rules of talking to a dignitary: what each kind of remark does to their patience and memory.
import ./cast { Dignitary, Regard, Topic }
import ./visit { Stay, shadow_delay }

// However well it's going, nobody has more minutes than this in hand.
const most_to_spare = 4

// After this many passages they fear that they look a fool, and the tale stops until they're
// reassured.
const passages_before_doubt = 3

// With the doubt, these fill the ten minutes.
pub const passages_in_tale = 9

// Someone who agrees to wait does so for this many minutes, counting the one in which you ask.
const minutes_in_wait = 3

// What a remark amounts to.
pub type Move =
  | subject              // names what they love
  | follow_up            // takes up something that they have just said
  | urging               // asks for more of the tale, with no sign of having listened
  | praise               // admires the very thing that they're proud of
  | compliment           // is kind in a general way
  | keepsake(Dignitary)  // holds out a keepsake, which may be someone else's
  | request_to_wait      // asks for a moment, while someone else is at the door
  | insult
  | sore_spot
  | mixed  // has signs of both kindness and unkindness
  | apology
  | greeting
  | small_talk(Topic)
  | mention_of_shadow
  | personal_question
  | farewell
  | silence
  | unclear

pub type Reply =
  | begins_tale
  | goes_on
  | goes_on_unheard
  | doubts
  | still_doubts
  | is_reassured
  | is_delighted
  | glows
  | shrugs_off_praise
  | takes_keepsake
  | disowns_keepsake
  | names_its_owner(Dignitary)
  | agrees_to_wait
  | declines_to_wait
  | is_insulted
  | is_stung
  | asks_again
  | stays_cold
  | forgives
  | needs_no_apology
  | greets
  | chats(Topic)
  | is_bored(Topic)
  | is_bored_again(Topic)
  | disowns_shadow
  | drops_hint
  | takes_leave
  | waits
  | is_puzzled(times_before: Size)

pub spec fn Reply.has_passage(self) -> Bool {
  self is :begins_tale | :goes_on | :goes_on_unheard | :is_reassured | :is_delighted
}

// A remark of theirs that dangles their subject, and so invites a reply.
pub type Tease = about_self | about_shadow | about_weather

pub type Owner {
  pub readonly who: Dignitary,

  // They remember these from one evening to the next.
  pub readonly visits: Size = 0,
  pub readonly regard: Regard = :indifferent,
  pub readonly bored_with: List<Topic> = [],
  pub readonly has_keepsake: Bool = false,  // Only you can give it to them.
  times_puzzled: Size = 0,

  // How many minutes they mean to stay tonight, counted from their arrival.
  pub readonly stay: Stay = 3,

  // How many passages of their tale they have told tonight, and whether the last was only urged.
  pub readonly told: Size = 0,
  was_urged: Bool = false,
  pub readonly is_doubting: Bool = false,
  was_praised: Bool = false,

  // This is what they last said to you tonight, if it was a tease.
  pub readonly tease: Tease? = none,

  // Whether they have agreed to wait tonight, and how many minutes of that wait are still to run.
  pub readonly has_agreed_to_wait: Bool = false,
  pub readonly wait_left: Size = 0,
}
  claim @wait_left <= if @has_agreed_to_wait { 3 } else { 0 }
  claim if @is_doubting { @told == passages_before_doubt }
  claim if @was_urged { @told > 0 }
  claim @told <= passages_in_tale

  // Nobody stays the ten minutes without telling their tale past the point of doubt.
  claim if @stay >= 10 { @told > passages_before_doubt }

  // Nor does the Chancellor, unless you have given him his candle.
  claim if @stay >= 10 and @who == :chancellor { @has_keepsake }

pub fn Owner.new(who: Dignitary) -> Owner { Owner { who } }

table minutes_offered(regard: Regard) -> Stay {
  :offended    => 2
  :indifferent => 3
  :fond        => 4
}

pub fn Owner.begin_visit(edit self) {
  // A night's sleep wipes out nothing, but even the offended stop long enough for an apology.
  claim @regard == old @regard and @bored_with == old @bored_with
  claim @has_keepsake == old @has_keepsake
  claim @stay == match @regard {
    :offended => 2
    :indifferent => 3
    :fond => 4
  }

  // Their subject has to be raised afresh each evening, and praise counts again.
  claim @told == 0 and not @was_urged and not @was_praised and @tease is none
  claim not @has_agreed_to_wait

  @visits += 1
  @stay = minutes_offered(@regard)
  @told = 0
  @was_urged = false
  @is_doubting = false
  @was_praised = false
  @tease = none
  @has_agreed_to_wait = false
  @wait_left = 0
}

// How many of tonight's minutes have gone on the tale. The doubt takes one.
pub spec fn Owner.minutes_of_tale(self) -> Int {
  if @is_doubting or @told > 3 { @told + 1 } else { @told }
}

// Someone who is offended or in doubt won't attend to anything else.
pub fn Owner.is_listening(self) -> Bool { @regard != :offended and not @is_doubting }

// They're too proud to own their keepsake until their doubt has been settled in this visit.
pub fn Owner.would_take_keepsake(self) -> Bool {
  @told > passages_before_doubt and @regard != :offended and not @has_keepsake
}

// The Chancellor can't wait out the bell until he has his candle.
pub fn Owner.needs_keepsake(self) -> Bool { @who == :chancellor and not @has_keepsake }

// It rings if he leaves at nine minutes with his doubt settled, but no candle.
pub fn Owner.leaves_at_bell(self) -> Bool {
  @needs_keepsake() and @told > passages_before_doubt and @stay == shadow_delay - 1
}

// What a player would say who had learned everything.
pub fn Owner.best_move(self) -> Move {
  if @regard == :offended { return :apology }
  if @told == 0 { return :subject }
  if @needs_keepsake() and @would_take_keepsake() { return :keepsake(@who) }
  if @is_doubting { :praise } else { :follow_up }
}

// Whether there's time for an apology if one is owed, and within nine minutes to get past the doubt
// and give back any keepsake that they need.
pub spec fn Owner.can_be_held(self, elapsed: Int) -> Bool {
  apology = if @regard == :offended { 1 } else { 0 }
  gift = if @needs_keepsake() { 1 } else { 0 }
  @stay > elapsed + apology
    and (@told > 3 or elapsed + apology + gift + 5 - @minutes_of_tale() <= 9)
}

// What a move wins or loses, as NOTES.md gives it. This is kept apart from `react` and
// `minutes_won`, which it checks.
spec fn Owner.worth_of(self, move: Move) -> Int {
  if move is :insult | :sore_spot { return -1 }
  if @regard == :offended { return 0 }
  match move {
    :praise if @is_doubting => 2
    :compliment if @is_doubting and @who != :chancellor => 1
    _ if @is_doubting => 0
    :small_talk(topic) if @who.is_bored_by(topic) => if @bored_with.has(topic) { -2 } else { -1 }
    :keepsake(whose) if whose == @who and @told > 3 and not @has_keepsake => 2
    :praise if not @was_praised => 1
    :subject if @told == 0 => 2
    :follow_up if @told > 0 => 1

    // After the third passage comes the doubt, and they always wait a minute for your answer.
    :subject | :urging | :praise | :compliment if @told > 0 and (@told == 3 or not @was_urged) => 1
    else => 0
  }
}

// `elapsed` is how many minutes they had been at the door when the remark began.
pub fn Owner.respond(edit self, move: Move, elapsed: Size) -> Reply {
  require elapsed < @stay
  proved require elapsed < 10 and @told < passages_in_tale

  // They hear the remark out, and never come to have more than four minutes in hand.
  claim @stay > elapsed
  spec was_within_cap = old @stay - elapsed <= 4
  claim if was_within_cap { @stay - (elapsed + 1) <= 4 }

  // Within those limits, and nine minutes until the doubt is past and the Chancellor has his
  // candle, a move wins just what it's worth.
  spec wished = if move == :farewell { 0 } else { old @stay + (old self).worth_of(move) }
  spec capped = max(elapsed + 1, min(wished, elapsed + 5))
  claim if was_within_cap {
    @stay
      == if @told > 3 and (@who != :chancellor or @has_keepsake) { capped } else { min(capped, 9) }
  }

  // No civil remark on a fair topic ever costs you a minute that you had in hand.
  claim if was_within_cap and @stay < old @stay {
    move is :insult | :sore_spot | :farewell
      or (move is :small_talk(topic) and @who.is_bored_by(topic))
  }

  // They remember just the topics that have bored them, and forget none.
  spec is_listening = old @regard != :offended and not old @is_doubting
  claim every topic: Topic {
    @bored_with.has(topic)
      == ((old @bored_with).has(topic)
        or (is_listening and move == :small_talk(topic) and @who.is_bored_by(topic)))
  }

  claim if result is :is_bored(topic) { @bored_with.has(topic) }

  // Praise is spent once it has been heard, and an urging counts only against the next passage.
  claim @was_praised == (old @was_praised or (is_listening and move == :praise))
  claim @was_urged
    == if @told == old @told {
      old @was_urged
    } else {
      old @told > 0 and not old @is_doubting and move != :follow_up
    }

  // They grow fond just when they tell you more of their tale, or are rightly praised.
  claim if @told > old @told or @was_praised != old @was_praised {
    @regard == :fond
  } else if @regard != :offended {
    @regard == if old @regard == :offended { :indifferent } else { old @regard }
  }

  // An offense lasts until an apology, and an apology always ends it.
  claim (@regard == :offended)
    == (move is :insult | :sore_spot or (old @regard == :offended and move != :apology))

  // While they can still be held, the best move keeps it so.
  claim if (old self).can_be_held(elapsed) and move == (old self).best_move() {
    @can_be_held(elapsed + 1)
  }

  // An apology as they arrive never spoils that, even if none was owed.
  claim if elapsed == 0 and old @stay >= 2 and move == :apology { @can_be_held(1) }

  // A reply has a passage only if there's one to give.
  claim if result.has_passage() { @told > 0 }

  // The tale goes no faster than the clock.
  claim @who == old @who and @minutes_of_tale() <= (old self).minutes_of_tale() + 1

  // Only their subject starts the tale, and only minding their pride gets it past the doubt.
  claim if old @told == 0 and @told > 0 { move == :subject }
  claim if old @told <= passages_before_doubt and @told > passages_before_doubt {
    move is :praise | :compliment
  }

  // A remark that they can't follow gets the answer that has the hint you need just then.
  claim if move == :unclear {
    if @regard == :offended {
      result == :stays_cold
    } else if @is_doubting {
      result == :still_doubts
    } else {
      result is :is_puzzled(_)
    }
  }

  // A mixed remark neither offends nor pleases, wins and loses no minute, and leaves a doubt
  // standing.
  claim (result == :asks_again) == (move == :mixed)
  claim if move == :mixed { self == Owner { ..old self, tease: none, wait_left: 0 } }

  // They take their own keepsake just when they're past their doubt and unoffended. It's theirs for
  // good, and changes nothing else but their stay, so the tale waits where it was.
  claim (result == :takes_keepsake)
    == (move == :keepsake(@who) and old @told > 3 and is_listening and not old @has_keepsake)
  claim @has_keepsake == (old @has_keepsake or result == :takes_keepsake)
  claim if move is :keepsake(_) {
    self
      == Owner { ..old self, has_keepsake: @has_keepsake, stay: @stay, tease: none, wait_left: 0 }
  }

  // They agree to wait just once a visit, for three minutes, and whatever you say next ends the
  // wait.
  spec is_asked = move == :request_to_wait and is_listening
  claim (result == :agrees_to_wait) == (is_asked and not old @has_agreed_to_wait)
  claim (result == :declines_to_wait) == (is_asked and old @has_agreed_to_wait)
  claim @has_agreed_to_wait == (old @has_agreed_to_wait or result == :agrees_to_wait)
  claim @wait_left == if result == :agrees_to_wait { 3 } else { 0 }

  // Asking never offends them, and leaves their tale where it was.
  claim if move == :request_to_wait {
    @regard == old @regard and @told == old @told and @is_doubting == old @is_doubting
  }

  // Just six remarks draw a tease, and whatever you say next ends it.
  claim (@tease == :about_self) == (is_listening and move == :personal_question)
  claim (@tease == :about_shadow)
    == (is_listening and move == :mention_of_shadow and @who == :chancellor)
  claim (@tease == :about_weather)
    == (is_listening and move == :small_talk(:weather) and @who == :architect)

  @wait_left = 0
  reply = @react(move)
  @tease = tease_in(reply, @who)
  if reply == :asks_again { return reply }
  @stay = if reply == :takes_leave {
    elapsed + 1
  } else {
    (@stay + minutes_won(reply)).clamp(elapsed + 1, @longest_stay(elapsed))
  }

  reply
}

// Returns the owner as `respond` would leave them, for claims to use.
pub fn Owner.after(self, move: Move, elapsed: Size) -> Owner {
  require elapsed < @stay
  proved require elapsed < 10 and @told < passages_in_tale

  var owner = copy self
  _ = owner.respond(move, elapsed)
  owner
}

// Spends a minute of their wait, which uses none of their patience. It can't take them past nine
// minutes if nothing else could, or you could hold them without minding their pride.
pub fn Owner.wait_a_minute(edit self, elapsed: Size) {
  require @wait_left > 0
  proved require elapsed < 10 and @stay <= elapsed + 4

  claim @is_minute_on_from(old self)

  @wait_left -= 1
  if @stay < @longest_stay(elapsed) { @stay += 1 }
}

// How long they mean to stay once this minute has been counted toward any wait, as README.md gives
// it.
pub spec fn Owner.stay_after_minute(self) -> Int {
  if @wait_left == 0 { return @stay }
  if @told > 3 and (@who != :chancellor or @has_keepsake) { @stay + 1 } else { min(@stay + 1, 9) }
}

// Whether one minute of any wait has gone since `before`, and nothing else has changed.
pub spec fn Owner.is_minute_on_from(self, before: Owner) -> Bool {
  opaque
  @stay == before.stay_after_minute()
    and @wait_left == max(before.wait_left - 1, 0)
    and self == Owner { ..before, stay: @stay, wait_left: @wait_left }
}

fn Owner.longest_stay(self, elapsed: Size) -> Int {
  limit = elapsed + 1 + most_to_spare
  is_free_to_stay = @told > passages_before_doubt and not @needs_keepsake()
  if is_free_to_stay { limit } else { min(limit, shadow_delay - 1) }
}

// What a reply adds to their stay. The remark still takes its minute.
fn minutes_won(reply: Reply) -> Int {
  match reply {
    :begins_tale | :is_delighted | :takes_keepsake => 2
    :goes_on | :doubts | :is_reassured | :glows => 1
    :goes_on_unheard | :still_doubts | :shrugs_off_praise => 0
    :disowns_keepsake | :names_its_owner(_) => 0
    :agrees_to_wait | :declines_to_wait => 0  // A wait's minutes are added as they pass.
    :asks_again | :stays_cold | :forgives | :needs_no_apology => 0
    :greets | :chats(_) | :disowns_shadow | :drops_hint | :takes_leave | :waits | :is_puzzled(_) =>
      0
    :is_insulted | :is_stung | :is_bored(_) => -1
    :is_bored_again(_) => -2
  }
}

table tease_in(reply: Reply, who: Dignitary) -> Tease? {
  :drops_hint      | _           => :about_self
  :disowns_shadow  | :chancellor => :about_shadow
  :chats(:weather) | :architect  => :about_weather
  _                | _           => none
}

fn Owner.react(edit self, move: Move) -> Reply {
  proved require @told < passages_in_tale

  match move {
    :insult | :sore_spot => {
      @regard = :offended
      if move == :insult { :is_insulted } else { :is_stung }
    }
    :mixed => :asks_again
    :apology if @regard == :offended => {
      @regard = :indifferent
      :forgives
    }
    :apology => :needs_no_apology
    :farewell => :takes_leave
    _ if @regard == :offended => :stays_cold
    _ if @is_doubting => @hear_in_doubt(move)
    :keepsake(whose) => @look_at_keepsake(whose)
    :request_to_wait => @consider_waiting()
    :praise if not @was_praised => {
      @was_praised = true
      @regard = :fond
      :glows
    }
    :subject | :urging | :praise | :compliment if @told > 0 => @go_on(is_urged: true)
    :follow_up if @told > 0 => @go_on(is_urged: false)
    :subject => @begin_tale()
    :praise | :compliment => :shrugs_off_praise
    :greeting => :greets
    :small_talk(topic) => @hear_small_talk(topic)
    :mention_of_shadow => :disowns_shadow
    :personal_question => :drops_hint
    :silence => :waits
    :unclear | :follow_up | :urging => {
      @times_puzzled += 1
      :is_puzzled(@times_puzzled - 1)
    }
  }
}

fn Owner.begin_tale(edit self) -> Reply {
  proved require @told == 0

  @told = 1
  @regard = :fond
  :begins_tale
}

// One "go on" passes for interest, but two in a row don't.
fn Owner.go_on(edit self, is_urged: Bool) -> Reply {
  proved require not @is_doubting and @told < passages_in_tale

  if @told == passages_before_doubt {
    @is_doubting = true
    return :doubts
  }

  feels_unheard = is_urged and @was_urged
  @was_urged = is_urged
  @told += 1
  @regard = :fond
  if feels_unheard { :goes_on_unheard } else { :goes_on }
}

fn Owner.hear_in_doubt(edit self, move: Move) -> Reply {
  proved require @is_doubting

  is_enough = move == :praise or (move == :compliment and @who.trusts_compliments())
  if not is_enough { return :still_doubts }
  @is_doubting = false
  @was_urged = false
  @told += 1
  @regard = :fond
  if move == :praise { :is_delighted } else { :is_reassured }
}

fn Owner.look_at_keepsake(edit self, whose: Dignitary) -> Reply {
  if whose != @who { return :names_its_owner(whose) }
  if not @would_take_keepsake() { return :disowns_keepsake }
  @has_keepsake = true
  :takes_keepsake
}

fn Owner.consider_waiting(edit self) -> Reply {
  if @has_agreed_to_wait { return :declines_to_wait }
  @has_agreed_to_wait = true
  @wait_left = minutes_in_wait
  :agrees_to_wait
}

fn Owner.hear_small_talk(edit self, topic: Topic) -> Reply {
  if not @who.is_bored_by(topic) { return :chats(topic) }
  if @bored_with.has(topic) { return :is_bored_again(topic) }
  @bored_with.push(topic)
  :is_bored(topic)
}

// Whatever else an owner remembers, a dull topic that's new to them costs one minute tonight and
// two tomorrow. The game never calls this, and it's here to be proved.
pub fn dullness_costs_more_next_time(take owner: Owner, topic: Topic) -> Bool {
  require owner.regard != :offended, owner.who.is_bored_by(topic), not owner.bored_with.has(topic)
  claim result

  for cost in 1..=2 {
    invariant owner.regard != :offended and owner.who.is_bored_by(topic)
    invariant owner.bored_with.has(topic) == (cost > 1)

    owner.begin_visit()
    offered = owner.stay
    _ = owner.respond(:small_talk(topic), 0)
    if owner.stay != offered - cost { return false }
  }

  true
}

// Nobody waits more than once a visit, or for more than three minutes. Each of `minutes` is what
// you say to them in that minute, or none if you spend it on something else. The game never calls
// this, and it's here to be proved.
pub fn waits_once_and_briefly(take owner: Owner, minutes: [Move?]) -> Bool {
  require minutes.size <= shadow_delay
  claim result

  owner.begin_visit()
  var agreements = 0, minutes_waited = 0
  for elapsed, said in minutes {
    invariant owner.minutes_of_tale() <= elapsed and owner.stay <= elapsed + 4
    invariant agreements == if owner.has_agreed_to_wait { 1 } else { 0 }
    invariant 0 <= minutes_waited <= 3 * agreements - owner.wait_left

    if owner.stay <= elapsed { break }
    if said is some(move) and owner.respond(move, elapsed) == :agrees_to_wait { agreements += 1 }
    if owner.wait_left > 0 {
      owner.wait_a_minute(elapsed)
      minutes_waited += 1
    }
  }

  agreements <= 1 and minutes_waited <= 3
}
