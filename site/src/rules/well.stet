import json { Json }
import ./field { Site }
import ./schedule { Schedule }

// Each injector needs a color that can be told from the others.
pub const max_injectors = 8
pub const max_producers = 12

pub table Role | letter: Str | title: Str | limit: Int {
  injector     | "I"         | "Injector" | max_injectors
  producer     | "P"         | "Producer" | max_producers
}

pub Role is Json

pub data WellId { role: Role, number: Int } where 1 <= number <= role.limit
pub WellId is Json

pub fn WellId.name(self) -> Text { "{@role.letter}{@number}" }

pub fn injector(number: Int) -> WellId { WellId { role: :injector, number } }
pub fn producer(number: Int) -> WellId { WellId { role: :producer, number } }

pub data Well { key id: WellId, site: Site, schedule: Schedule }
pub Well is Json
