# Why That Line Was Locked
Replays a playthrough of a branching story with its variables in view, and traces an unavailable
dialogue option back to the choices that closed it.
