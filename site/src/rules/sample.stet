// The project that a first visit opens with. The programme and its people are made up.
import ./project { Block, Project, TypedCaption }

pub fn sample() -> Project {
  Project {
    title: "The Salt Road, episode 4",
    slot: "00:00:25:00",
    minimum: "2.5",
    blocks: blocks(),
    captions: captions(),
  }
}

fn blocks() -> List<Block> {
  [
    Block { id: 1, kind: :solo, heading: "Written by", names: "Ines Calloway" },
    Block { id: 2, kind: :cast, heading: "Cast", names: cast },
    Block { id: 3, kind: :department, heading: "Camera and lighting", names: camera },
    Block { id: 4, kind: :department, heading: "Sound", names: sound },
    Block { id: 5, kind: :department, heading: "Art department", names: art },
    Block { id: 6, kind: :department, heading: "Editing", names: editing },
    Block {
      id: 7,
      kind: :department,
      heading: "Access services",
      names: "Wren Halloran\nDev Malhotra",
    },
    Block { id: 8, kind: :solo, heading: "Produced by", names: "Tobias Nakamura" },
    Block { id: 9, kind: :solo, heading: "Directed by", names: "Amara Lindqvist" },
  ]
}

fn captions() -> List<TypedCaption> {
  [
    TypedCaption {
      id: 10,
      start: "00:00:00:00",
      end: "00:00:03:10",
      text: "You knew the tide would turn.",
    },
    TypedCaption {
      id: 11,
      start: "00:00:03:20",
      end: "00:00:07:15",
      text: "I knew. I just thought\nwe'd be across by then.",
    },
    TypedCaption { id: 12, start: "00:00:08:10", end: "00:00:11:00", text: "[ship's bell tolls]" },
    TypedCaption {
      id: 13,
      start: "00:00:19:20",
      end: "00:00:24:05",
      text: "ANNOUNCER: The Salt Road concludes\nnext Sunday at nine.",
    },
  ]
}

const cast = """
  Maren | Odile Farrant
  Josef | Kwame Adeyemi
  Tilde | Sunniva Roe
  Captain Orr | Hamish Bell
  Bram | Luca Petrescu
  Mrs Ash | Noor Haddad
  Ferryman | Eoin Tierney
  Young Maren | Isla Okoro
  Doctor | Mei Sandoval
  Clerk | Piers Whitlock
  Innkeeper | Zoë Marchetti
  Sergeant | Ravi Thorne
  Salter | Gus Moreau
  Widow | Hanne Brandt
  """

const camera = """
  Photography | Yusuf Ekholm
  Operator | Cleo Barnard
  Focus | Anton Reyes
  Grip | Maeve Dolan
  Gaffer | Sol Abiodun
  Best boy | Jin Prescott
  """

const sound = """
  Recordist | Freya Osei
  Boom | Callum Varga
  Mixer | Lena Quigley
  Music | Idris Vane
  """

const art = """
  Rosa Delacroix
  Emeka Sutton
  Birgit Lowe
  Tomás Ferreira
  Priya Ashdown
  Nell Kowalski
  Otis Greenhalgh
  Suki Lambert
  Marcus Oyelaran
  Edie Strand
  Jonah Castell
  Thea Novak
  Arlo Finch
  Samira Bright
  Wilf Harker
  Carys Mbeki
  Leo Sorensen
  Ada Pryce
  """

const editing = """
  Editor | Greta Amadi
  Assistant | Finn Laurent
  Colourist | Hugo Tanaka
  """
