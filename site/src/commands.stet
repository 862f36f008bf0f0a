import widgets/shortcuts { Command }

pub type Action = send | skip_ahead | take_back | start_over | help

pub const all: List<Command<Action>> = [
  Command { id: Action.send, label: "Send the cloud", keys: "s" },
  Command { id: Action.skip_ahead, label: "Skip ahead", keys: "f" },
  Command { id: Action.take_back, label: "Take back", keys: "z" },
  Command { id: Action.start_over, label: "Start over", keys: "r" },
  Command { id: Action.help, label: "How to play", keys: "?" },
]
