// The names by which parcels and the map refer to things. One can't be passed for another.
pub type CountryId = distinct Int
pub type TownId = distinct Int
pub type RoadId = distinct Int
