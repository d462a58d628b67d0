# "The ferryman never offers his confession."
landing.greet
landing.chapel
chapel.plaque
chapel.leave
landing.board
toll.plead
shallows.row
midstream.mara
midstream.silence
