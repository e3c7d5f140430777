# flipdot

Plays black-and-white frames on a simulated wall of flip dots. So far it reports the late frames.
