// A camera for a cooperative 2D game, which keeps every player in view.
