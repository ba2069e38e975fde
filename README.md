# Keep the Chancellor Talking

A terminal game. You keep the door of a palace, and try to hold hurried dignitaries in conversation
for ten minutes, so that their shadows can catch up.
