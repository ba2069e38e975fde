// The rules of talking to a dignitary: what each kind of remark does to their patience and memory.
import ./cast { Dignitary, Regard, Topic }
import ./visit { Stay, shadow_delay }

// However well it's going, nobody has more minutes than this in hand.
const most_to_spare = 4

// After this many passages they fear that they look a fool, and the tale stops until they're
// reassured.
const passages_before_doubt = 3

// What a remark amounts to.
pub type Move =
  | subject     // names what they love
  | follow_up   // takes up something that they have just said
  | urging      // asks for more of the tale, with no sign of having listened
  | praise      // admires the very thing that they're proud of
  | compliment  // is kind in a general way
  | insult
  | sore_spot
  | mixed  // has signs of both kindness and unkindness
  | apology
  | greeting
  | small_talk(Topic)
  | mention_of_shadow
  | personal_question
  | farewell
  | silence
  | unclear

pub type Reply =
  | begins_tale
  | goes_on
  | goes_on_unheard
  | doubts
  | still_doubts
  | is_reassured
  | is_delighted
  | glows
  | shrugs_off_praise
  | is_insulted
  | is_stung
  | asks_again
  | stays_cold
  | forgives
  | needs_no_apology
  | greets
  | chats(Topic)
  | is_bored(Topic)
  | is_bored_again(Topic)
  | disowns_shadow
  | drops_hint
  | takes_leave
  | waits
  | is_puzzled(times_before: Size)

pub type Owner {
  pub readonly who: Dignitary,

  // They remember these from one evening to the next.
  pub readonly visits: Size = 0,
  pub readonly regard: Regard = :indifferent,
  pub readonly bored_with: List<Topic> = [],
  times_puzzled: Size = 0,

  // How many minutes they mean to stay tonight, counted from their arrival.
  pub readonly stay: Stay = 3,

  // How many passages of their tale they have told tonight, and whether the last was only urged.
  pub readonly told: Size = 0,
  was_urged: Bool = false,
  pub readonly is_doubting: Bool = false,
  was_praised: Bool = false,
}
  claim if @is_doubting { @told == passages_before_doubt }

  // Nobody stays the ten minutes without telling their tale past the point of doubt.
  claim if @stay >= 10 { @told > passages_before_doubt }

pub fn Owner.new(who: Dignitary) -> Owner { Owner { who } }

table minutes_offered(regard: Regard) -> Stay {
  :offended    => 2
  :indifferent => 3
  :fond        => 4
}

pub fn Owner.begin_visit(edit self) {
  // A night's sleep wipes out nothing, but even the offended stop long enough for an apology.
  claim @regard == old @regard and @bored_with == old @bored_with
  claim 2 <= @stay <= 4

  // Their subject has to be raised afresh each evening.
  claim @told == 0

  @visits += 1
  @stay = minutes_offered(@regard)
  @told = 0
  @was_urged = false
  @is_doubting = false
  @was_praised = false
}

// `elapsed` is how many minutes they had been at the door when the remark began.
pub fn Owner.respond(edit self, move: Move, elapsed: Size) -> Reply {
  require elapsed < @stay

  // They hear the remark out, and forget nothing that has bored them.
  claim @stay > elapsed
  claim every topic in old @bored_with { @bored_with.has(topic) }
  claim if result is :is_bored(topic) { @bored_with.has(topic) }

  // An offense lasts until an apology, and an apology always ends it.
  claim (@regard == :offended)
    == (move is :insult | :sore_spot or (old @regard == :offended and move != :apology))

  // Only their subject starts the tale, and only minding their pride gets it past the doubt.
  claim if old @told == 0 and @told > 0 { move == :subject }
  claim if old @told <= passages_before_doubt and @told > passages_before_doubt {
    move is :praise | :compliment
  }

  // A mixed remark neither offends nor pleases, wins and loses no minute, and leaves a doubt
  // standing.
  claim (result == :asks_again) == (move == :mixed)
  claim if move == :mixed { self == old self }

  reply = @react(move)
  if reply == :asks_again { return reply }
  @stay = if reply == :takes_leave {
    elapsed + 1
  } else {
    (@stay + minutes_won(reply)).clamp(elapsed + 1, @longest_stay(elapsed))
  }

  reply
}

fn Owner.longest_stay(self, elapsed: Size) -> Int {
  limit = elapsed + 1 + most_to_spare
  if @told > passages_before_doubt { limit } else { min(limit, shadow_delay - 1) }
}

// What a reply adds to their stay. The remark still takes its minute.
fn minutes_won(reply: Reply) -> Int {
  match reply {
    :begins_tale | :is_delighted => 2
    :goes_on | :doubts | :is_reassured | :glows => 1
    :goes_on_unheard | :still_doubts | :shrugs_off_praise => 0
    :asks_again | :stays_cold | :forgives | :needs_no_apology => 0
    :greets | :chats(_) | :disowns_shadow | :drops_hint | :takes_leave | :waits | :is_puzzled(_) =>
      0
    :is_insulted | :is_stung | :is_bored(_) => -1
    :is_bored_again(_) => -2
  }
}

fn Owner.react(edit self, move: Move) -> Reply {
  match move {
    :insult | :sore_spot => {
      @regard = :offended
      if move == :insult { :is_insulted } else { :is_stung }
    }
    :mixed => :asks_again
    :apology if @regard == :offended => {
      @regard = :indifferent
      :forgives
    }
    :apology => :needs_no_apology
    :farewell => :takes_leave
    _ if @regard == :offended => :stays_cold
    _ if @is_doubting => @hear_in_doubt(move)
    :praise if not @was_praised => {
      @was_praised = true
      @regard = :fond
      :glows
    }
    :subject | :urging | :praise | :compliment if @told > 0 => @go_on(is_urged: true)
    :follow_up if @told > 0 => @go_on(is_urged: false)
    :subject => @begin_tale()
    :praise | :compliment => :shrugs_off_praise
    :greeting => :greets
    :small_talk(topic) => @hear_small_talk(topic)
    :mention_of_shadow => :disowns_shadow
    :personal_question => :drops_hint
    :silence => :waits
    :unclear | :follow_up | :urging => :is_puzzled(replace(edit @times_puzzled, @times_puzzled + 1))
  }
}

fn Owner.begin_tale(edit self) -> Reply {
  proved require @told == 0

  @told = 1
  @regard = :fond
  :begins_tale
}

// One "go on" passes for interest, but two in a row don't.
fn Owner.go_on(edit self, is_urged: Bool) -> Reply {
  proved require not @is_doubting

  if @told == passages_before_doubt {
    @is_doubting = true
    return :doubts
  }

  feels_unheard = is_urged and @was_urged
  @was_urged = is_urged
  @told += 1
  @regard = :fond
  if feels_unheard { :goes_on_unheard } else { :goes_on }
}

fn Owner.hear_in_doubt(edit self, move: Move) -> Reply {
  is_enough = move == :praise or (move == :compliment and @who.trusts_compliments())
  if not is_enough { return :still_doubts }
  @is_doubting = false
  @was_urged = false
  @told += 1
  @regard = :fond
  if move == :praise { :is_delighted } else { :is_reassured }
}

fn Owner.hear_small_talk(edit self, topic: Topic) -> Reply {
  if not @who.is_bored_by(topic) { return :chats(topic) }
  if @bored_with.has(topic) { return :is_bored_again(topic) }
  @bored_with.push(topic)
  :is_bored(topic)
}

// Nobody is offended beyond repair. Whatever an owner remembers, these ten moves hold them on their
// next visit. The game never calls this, and it's here to be proved.
pub fn can_be_won_back(take owner: Owner) -> Bool {
  claim result

  owner.begin_visit()
  _ = owner.respond(:apology, 0)
  if owner.stay <= 1 { return false }
  _ = owner.respond(:subject, 1)
  for elapsed in 2..shadow_delay {
    invariant owner.regard == :fond and owner.stay >= elapsed + 2
    invariant owner.is_doubting == (elapsed == 5)
    invariant owner.told == if elapsed < 5 { elapsed - 1 } else { elapsed - 2 }

    if owner.stay <= elapsed { return false }
    _ = owner.respond(if owner.is_doubting { :praise } else { :follow_up }, elapsed)
  }

  owner.stay >= 10
}
