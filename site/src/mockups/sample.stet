// The review that a first visit starts with. Each remark is about a flaw that's really there.
import ../rules/device { Device, just }
import ../rules/remark { Remark, Severity, Wording }
import ../rules/review { Review }

type Note {
  element: Text,
  author: Text,
  severity: Severity,
  devices: List<Device> = Device.all,
  text: Text,
}

const notes: List<Note> = [
  Note {
    element: "Home/Featured/Heading row/See all button",
    author: "Priya Nair",
    severity: :major,
    text: "Sand on sand reads as disabled. The quiet button needs a darker label.",
  },
  Note {
    element: "Home/Hero/Search bar/Guests field",
    author: "Tomas Berg",
    severity: :blocker,
    devices: [:phone],
    text: "This vanishes on phones, so a family of five is offered cabins for two.",
  },
  Note {
    element: "Home/Hero/Search bar",
    author: "June Okafor",
    severity: :minor,
    devices: [:tablet, :desktop],
    text: "The button floats above the fields. Line up their bottom edges.",
  },
  Note {
    element: "Home/Header/Navigation",
    author: "Tomas Berg",
    severity: :polish,
    devices: [:tablet],
    text: "There's room for these four links on a tablet. Why tuck them in a menu?",
  },
  Note {
    element: "Home/Featured/Cabins/Heron House card/Price",
    author: "June Okafor",
    severity: :major,
    text: "Is $180 for a night or for the weekend? Say which.",
  },
  Note {
    element: "Search/Results/List/Show more button",
    author: "Priya Nair",
    severity: :minor,
    devices: [:phone, :tablet],
    text: "Easy to scroll past in the corner. Make it as wide as the list.",
  },
  Note {
    element: "Search/Results/List/Cabins/Snowdrift card",
    author: "Tomas Berg",
    severity: :polish,
    text: "Add a heart, so that people can save a cabin without opening it.",
  },
  Note {
    element: "Search/Query/Filters/Step-free chip",
    author: "June Okafor",
    severity: :major,
    devices: [:phone],
    text: "Of all the filters to drop on a phone, this is the one that people can't do without.",
  },
  Note {
    element: "Cabin/Details/Booking card/Price summary/Fees line",
    author: "Priya Nair",
    severity: :minor,
    text: "$86 of unexplained fees looks like a trick. List what they're for.",
  },
  Note {
    element: "Cabin/Overview/Title row/Title/Rating",
    author: "Tomas Berg",
    severity: :polish,
    text: "4.9 from how many stays? Show the count beside it.",
  },
  Note {
    element: "Checkout/Order/Form/Pay now button",
    author: "June Okafor",
    severity: :blocker,
    devices: [:phone, :tablet],
    text: "We ask people to pay before they've seen the total. Put the amount on the button.",
  },
]

pub fn first_review() -> Review {
  var review = Review()
  for i, note in notes {
    shows = just(note.devices)
    wording = Wording { element: note.element, text: note.text, severity: note.severity, shows }
    review.add(Remark("sample-{i + 1}", note.author, wording))
  }

  review
}
