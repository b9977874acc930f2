// Playback events, and their text.
import ./curve { Tick }
import ./knob { Setting }
import ./pitch { Key }
import ./score { Velocity }
import ./synth { Channel, max_channels }

pub type Action = off(Key) | silence | bend(Setting) | volume(Setting) | on(Key, Velocity)

pub type Control = bend | volume

pub fn Control.turn_to(self, setting: Setting) -> Action {
  match self {
    :bend => :bend(setting)
    :volume => :volume(setting)
  }
}

pub fn Action.turns(self, control: Control) -> Bool {
  match control {
    :bend => self is :bend(_)
    :volume => self is :volume(_)
  }
}

pub data Event { tick: Tick, channel: Channel, action: Action }

// Within a tick, keys are let go first so that they can be struck again, and are struck last so
// that they escape a silence, and start with the right bend and volume.
pub table place_in_tick(action: Action) -> u8 {
  :off(_)                => 0
  :silence               => 1
  :bend(_) or :volume(_) => 2
  :on(_, _)              => 3
}

const places_per_tick = 4

// Events are played in order of this number. That's by tick, and then by place in the tick, where
// silences and turns go by channel. Keys don't, so all of a tick's `on`s tie, as do its `off`s.
pub fn Event.position(self) -> Int {
  channel = if @action is :on(_, _) | :off(_) { 0 } else { @channel }
  (@tick * places_per_tick + place_in_tick(@action)) * max_channels + channel
}

pub fn Event.line(self) -> Text {
  action = match @action {
    :off(key) => "off {key}"
    :silence => "silence"
    :bend(setting) => "bend {setting}"
    :volume(setting) => "volume {setting}"
    :on(key, velocity) => "on {key} {velocity}"
  }

  "{@tick} {@channel + 1} {action}\n"
}
