// Infers which rooms are occupied, and directs their lights.
