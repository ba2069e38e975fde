// Puts a dignitary's arrivals and replies into words.
import ./owner { Owner, Reply }
import ./script

pub fn arrival(owner: Owner) -> Text {
  manner = script.of(owner.who).manner
  if owner.visits == 1 { return manner.entrance }
  topic = owner.bored_with.last() else return manner.return_visit
  "{manner.return_visit} And then, warily: \"Not {manner.name_of(topic)} again, I hope.\""
}

// `owner` is as the remark left them.
pub fn answer(reply: Reply, owner: Owner) -> Text {
  manner = script.of(owner.who).manner
  title = owner.who.title
  match reply {
    :greets => manner.greeting
    :chats(topic) | :is_bored(topic) => match topic {
      :work => manner.on_work
      :weather => manner.on_weather
      :court => manner.on_court
    }
    :is_bored_again(topic) => """
      "We have done {manner.name_of(topic)}, doorkeeper. I remember it distinctly. It felt like a
      fortnight."
      """
    :disowns_shadow => manner.on_shadows
    :takes_leave => "You hold the door wide."
    :waits => "You say nothing. The {title} waits for it to be over."
    :is_puzzled(times_before) => manner.puzzled[times_before % manner.puzzled.size]
  }
}
