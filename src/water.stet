// The kinds of water that the picture tells apart, by its colors and by its specks.
import ./body
import ./vector { Vector }

// Slack water is slow enough to rest in, whichever way it goes.
pub type Kind = slack | rising | upstream | downstream

pub data Water { kind: Kind, speed: Size }

pub fn Water.new(velocity: Vector) -> Water {
  speed = velocity.length()
  kind: Kind = if speed <= body.resting_speed {
    :slack
  } else if velocity.y > velocity.x.abs() {
    :rising
  } else if velocity.x > 0 {
    :upstream
  } else {
    :downstream
  }

  Water { kind, speed }
}

// Whether holding still in it would use up her strength.
pub fn Water.is_tiring(self) -> Bool { @speed > body.sustained_speed }
