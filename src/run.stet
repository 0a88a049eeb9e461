// A run is the wagons that share one night, with its clock, wind, sights and dawn.
import ./journey { Journey }
import ./night

// Once a run has arrived, the next goat to ask for its id starts a new one.
pub type RunId = public | friends(Int)

pub table longest_wait(id: RunId) -> Size {
  :public     => 0
  :friends(_) => night.length / 2
}

// A run's cars are numbered from 0.
pub data CarId { run: RunId, number: Int }

pub data Run { journey: Journey, car_count: Int = 0 }
