# flipdot

Plays black-and-white frames on a simulated wall of flip dots. So far it reads the wall and the frames.
