// Playback events, and their text.
import ./curve { Tick }
import ./knob { Setting }
import ./pitch { Key }
import ./score { Velocity }
import ./synth { Channel }

pub type Action = off(Key) | silence | bend(Setting) | volume(Setting) | on(Key, Velocity)

pub type Control = bend | volume

pub fn Control.turn_to(self, setting: Setting) -> Action {
  match self {
    :bend => :bend(setting)
    :volume => :volume(setting)
  }
}

pub fn Action.turns(self, control: Control) -> Bool {
  match control {
    :bend => self is :bend(_)
    :volume => self is :volume(_)
  }
}

pub data Event { tick: Tick, channel: Channel, action: Action }

// Within a tick, keys are let go first so that they can be struck again, and are struck last so
// that they escape a silence, and start with the right bend and volume.
pub table place_in_tick(action: Action) -> u8 {
  :off(_)                => 0
  :silence               => 1
  :bend(_) or :volume(_) => 2
  :on(_, _)              => 3
}

const places_per_tick = 4

// Events are played in order of this number. Of those that tie, keys go in the order of their
// notes, and the rest go by channel, with a bend before a volume.
pub fn Event.position(self) -> Int { @tick * places_per_tick + place_in_tick(@action) }

pub fn Event.line(self) -> Text {
  action = match @action {
    :off(key) => "off {key}"
    :silence => "silence"
    :bend(setting) => "bend {setting}"
    :volume(setting) => "volume {setting}"
    :on(key, velocity) => "on {key} {velocity}"
  }

  "{@tick} {@channel + 1} {action}\n"
}
