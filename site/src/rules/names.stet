// The names that a seed draws from.
import ./house { Site }

pub const islands: List<Text> = [
  "Saint Orla", "Marigold", "Petite Anse", "Tamarind", "Las Palomas", "Great Heron", "Belle Rive",
  "Santa Inés", "Frigate Cay", "Conch Key", "Bonaventure", "Little Mercy",
]

// Every island may need one of each kind, and no street name is used twice.
pub fn streets(site: Site) -> List<Text> {
  match site {
    :beach => [
      "Surf Road", "Breakers Row", "Driftwood Walk", "Coral Strand", "Spray Lane", "Turtle Sands",
    ]
    :ridge => [
      "Signal Hill", "Lookout Road", "Windmill Rise", "Kite Ridge", "Beacon Way", "Goat Path",
    ]
    :cove => [
      "Anchor Lane", "Mangrove Bend", "Skiff Street", "Lagoon Road", "Ferry Quay", "Oyster Row",
    ]
    :valley => [
      "Mango Hollow", "Chapel Street", "Fern Gully", "Nutmeg Lane", "Market Street", "Cocoa Walk",
    ]
  }
}

pub const families: List<Text> = [
  "Abara", "Alleyne", "Arrindell", "Baptiste", "Beaubrun", "Boyce", "Campbell", "Castillo", "Chin",
  "Clarke", "Da Silva", "Delacroix", "Duarte", "Etienne", "Farrell", "Figueroa", "Fontaine",
  "Gittens", "Greaves", "Haddad", "Hodge", "Isidore", "Jansen", "Joseph", "Khan", "Lafleur",
  "Lee", "Maduro", "Maharaj", "Marshall", "Mendoza", "Noel", "Okafor", "Ortiz", "Persaud",
  "Pierre", "Quintero", "Ramdin", "Rosario", "Samuel", "Sealy", "Thibault", "Toussaint",
  "Valdez", "Van Putten", "Walcott", "Yearwood", "Zamora",
]

// A year's storms are named in the order of the alphabet, with one name from each row.
pub const storms: List<List<Text>> = [
  ["Ada", "Amos", "Alba", "Anton", "Aurora", "Abel", "Agnes"],
  ["Bruno", "Bianca", "Basil", "Bea", "Boris", "Bonita", "Byron"],
  ["Celia", "Cyrus", "Cora", "Caspar", "Carmen", "Conrad", "Cleo"],
  ["Dario", "Delia", "Dexter", "Dora", "Duncan", "Daphne", "Diego"],
  ["Edith", "Emil", "Esme", "Ezra", "Elvira", "Enzo", "Eudora"],
]
