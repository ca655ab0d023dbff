// The state of the interface, and what the clerk can do to it. It knows nothing about the screen.

pub data App {}
