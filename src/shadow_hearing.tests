fn heard(line: Str) -> Move { interpret(Remark(line), Shadow(), :admiral) }

expect heard("What is she proud of?") == :question(:pride)
expect heard("Tell me what is boring") == :question(:boredom)
expect heard("Thanks. What must I never say?") == :question(:sore_spot)
expect heard("Are your feet sore?") == :kindness
expect heard("What does she like?") == :question_on_subject
expect heard("What's it like being a shadow?") == :question_on_itself
expect heard("You are boring") == :insult
