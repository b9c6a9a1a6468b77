// Entries for a new club to begin from. Their dates are typical of lowland northwest Europe.
import ../share/month_day { MonthDay }
import ../share/season { Season }
import ../share/seasons { Seasons }
import ../share/species { Details, Kind }
import ./rows { Entry }

// `first` and `last` are each a month and a day.
fn entry(
  name: Str,
  latin_name: Str,
  kind: Kind,
  first: (Int, Int),
  last: (Int, Int),
  description: Str,
) -> Entry {
  seasons = Seasons.one(Season {
    first: MonthDay { month: first.0, day: first.1 },
    last: MonthDay { month: last.0, day: last.1 },
  })

  Entry { details: Details { name, latin_name, kind, description }, printed: seasons, seasons }
}

pub const entries: List<Entry> = [
  entry(
    "Snowdrop",
    "Galanthus nivalis",
    :flower,
    (1, 20),
    (3, 5),
    "Nodding white bells with a green mark on each inner petal. Look for drifts in churchyards and along stream banks.",
  ),
  entry(
    "Lesser celandine",
    "Ficaria verna",
    :flower,
    (2, 20),
    (5, 5),
    "Glossy yellow stars over heart-shaped leaves, on damp ground. They close in dull weather, so go when the sun is out.",
  ),
  entry(
    "Primrose",
    "Primula vulgaris",
    :flower,
    (3, 3),
    (5, 15),
    "Pale yellow flowers, one to a stalk, from a rosette of crinkled leaves. It favors hedge banks and coppiced woods.",
  ),
  entry(
    "Wood anemone",
    "Anemone nemorosa",
    :flower,
    (3, 15),
    (5, 5),
    "White stars, often flushed with pink, that follow the sun. It spreads so slowly that a carpet of it marks an old wood.",
  ),
  entry(
    "Bluebell",
    "Hyacinthoides non-scripta",
    :flower,
    (4, 10),
    (5, 25),
    "Narrow, scented bells hang from one side of a drooping stem. Cream pollen tells it from the garden kinds.",
  ),
  entry(
    "Bee orchid",
    "Ophrys apifera",
    :flower,
    (6, 1),
    (7, 15),
    "A velvety brown lip between three pink sepals, in short turf on chalk. Please mark your sightings as sensitive.",
  ),
  entry(
    "Heather",
    "Calluna vulgaris",
    :flower,
    (7, 25),
    (9, 30),
    "Spikes of tiny mauve flowers turn whole heaths purple, and hum with bees on a warm afternoon.",
  ),
  entry(
    "Hazel",
    "Corylus avellana",
    :tree,
    (1, 10),
    (3, 25),
    "Yellow catkins hang from bare twigs. Look closely for the female flowers, which are tiny crimson tufts.",
  ),
  entry(
    "Blackthorn",
    "Prunus spinosa",
    :tree,
    (3, 10),
    (4, 30),
    "Clouds of white blossom on dark, spiny twigs. It flowers before its leaves open, where hawthorn flowers after.",
  ),
  entry(
    "Elder",
    "Sambucus nigra",
    :tree,
    (5, 20),
    (7, 10),
    "Flat, creamy plates of sweet-smelling flowers, in hedges and on waste ground.",
  ),
  entry(
    "Ivy",
    "Hedera helix",
    :tree,
    (9, 5),
    (11, 20),
    "Globes of yellow-green flowers give the last nectar of the year. On a sunny wall you'll hear it before you see it.",
  ),
  entry(
    "Chiffchaff",
    "Phylloscopus collybita",
    :bird,
    (3, 12),
    (10, 10),
    "A small olive warbler that sings its own name from the treetops. It's usually the first migrant to be heard.",
  ),
  entry(
    "Swallow",
    "Hirundo rustica",
    :bird,
    (4, 5),
    (10, 5),
    "Long tail streamers and a brick-red throat. It hunts low over pasture and water, and nests in barns.",
  ),
  entry(
    "Cuckoo",
    "Cuculus canorus",
    :bird,
    (4, 18),
    (7, 5),
    "Far more often heard than seen. In flight it looks like a small gray hawk with drooping wings.",
  ),
  entry(
    "Swift",
    "Apus apus",
    :bird,
    (5, 1),
    (8, 15),
    "Sooty, scythe-winged birds that scream over the rooftops on summer evenings. They land only to nest.",
  ),
  entry(
    "Redwing",
    "Turdus iliacus",
    :bird,
    (10, 5),
    (3, 31),
    "A small thrush with a cream eyebrow and rusty flanks. Flocks strip the hawthorns, and then move to the fields.",
  ),
  entry(
    "Waxwing",
    "Bombycilla garrulus",
    :bird,
    (11, 15),
    (3, 7),
    "Crested, pinkish and very tame. In some winters, trilling flocks descend on the rowans in town.",
  ),
  entry(
    "Kingfisher",
    "Alcedo atthis",
    :bird,
    (1, 1),
    (12, 31),
    "A sharp whistle, and then a streak of electric blue low over the water. Wait quietly near an overhanging branch.",
  ),
  entry(
    "Brimstone",
    "Gonepteryx rhamni",
    :insect,
    (3, 5),
    (10, 15),
    "The butter-yellow male patrols hedges on the first warm days. At rest, its wings look just like a leaf.",
  ),
  entry(
    "Orange-tip",
    "Anthocharis cardamines",
    :insect,
    (4, 8),
    (6, 15),
    "Only the male has orange wingtips, but both are mossy green below. Try damp meadows and lanes.",
  ),
  entry(
    "Glow-worm",
    "Lampyris noctiluca",
    :insect,
    (6, 5),
    (7, 31),
    "The wingless female shines a steady green from rough grass. Go after dark, and leave your light off.",
  ),
  entry(
    "Scarlet elf cup",
    "Sarcoscypha austriaca",
    :fungus,
    (12, 15),
    (4, 5),
    "Brilliant red cups on mossy fallen twigs, in wet woods of willow and alder.",
  ),
  entry(
    "Fly agaric",
    "Amanita muscaria",
    :fungus,
    (8, 25),
    (11, 15),
    "The red and white toadstool of fairy tales, found under birch and pine. It's poisonous.",
  ),
  entry(
    "Common frog",
    "Rana temporaria",
    :animal,
    (2, 10),
    (10, 31),
    "Listen for a low purring from ponds on mild nights, and look for clumps of spawn in the shallows.",
  ),
  entry(
    "Hedgehog",
    "Erinaceus europaeus",
    :animal,
    (3, 20),
    (11, 10),
    "It snuffles along hedges and across lawns after dusk, once it has woken from hibernation.",
  ),
]
