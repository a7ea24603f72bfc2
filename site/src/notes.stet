// What each event sounds like.
import ./rules/event { Event }

// The pitch, in hertz, is multiplied by `slide` over the note's length. `delay` is in seconds.
pub data Note { pitch: F64, seconds: F64, volume: F64, slide: F64 = 1.0, delay: F64 = 0.0 }

// The scale is pentatonic, so that chimes which overlap never clash.
const scale: [F64; _] = [523.25, 587.33, 659.25, 783.99, 880.0, 1046.5]

pub fn for_event(event: Event) -> List<Note> {
  match event {
    :flicked(_) => [Note { pitch: 190.0, seconds: 0.5, volume: 0.25, slide: 0.35 }]
    :breathed_in(_) => []
    :passed(_) => [Note { pitch: 330.0, seconds: 0.3, volume: 0.08, slide: 1.5 }]
    :scored(_, points) => [chime(scale[(points / 5).clamp(0, scale.size - 1)], 0.0)]
    :filled(_) => List.filled_by(scale.size, k => chime(scale[k], 0.2 + F64(k) * 0.09))
    :surfaced(_, air) => [plink(air.units())]
  }
}

fn chime(pitch: F64, delay: F64) -> Note { Note { pitch, seconds: 1.4, volume: 0.09, delay } }

// As in real water, a wider bubble rings lower.
fn plink(units: Int) -> Note {
  Note { pitch: 1500.0 / F64(max(units, 1)).sqrt(), seconds: 0.09, volume: 0.03, slide: 1.7 }
}
