// The keyboard's shortcuts.
import widgets/shortcuts { Command }

pub type Action = run | take_suggestion | autopilot | timetable | open_all | help

pub const commands: List<Command<Action>> = [
  Command { id: Action.run, label: "Start or pause", keys: "p" },
  Command { id: Action.take_suggestion, label: "Use the suggested pattern", keys: "s" },
  Command { id: Action.autopilot, label: "Switch the autopilot on or off", keys: "a" },
  Command { id: Action.timetable, label: "Follow the timetable, or stop", keys: "t" },
  Command { id: Action.open_all, label: "Open every cabin", keys: "o" },
  Command { id: Action.help, label: "Show this help", keys: "?" },
]
