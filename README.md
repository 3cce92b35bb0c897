# climb

Plans how a small robot builds a block structure that it also has to climb.
