// A few problems for a new teacher to start from.
import calls
import server/backend { Staff, Tx }
import ./access
import ./authoring { Hint, Sheet }
import ./state { State }

export mutation add(staff: Staff, edit db: State, edit tx: Tx) {
  if not access.all_problems(db, staff).is_empty() {
    fail calls.invalid("The samples can only be added to an empty problem set.")
  }

  for sheet in [farmyard, handshakes, zigzag, zeros] {
    _ = authoring.add_draft(edit db, edit tx, staff, sheet)
  }
}

const farmyard: Sheet = Sheet {
  title: "Heads and legs",
  question: "A yard holds only hens and rabbits. Between them they have 35 heads and 94 legs. How many rabbits are there?",
  answer: 12,
  points: 50,
  hints: [
    Hint { id: 1, text: "How many legs would there be if all 35 were hens?", price: 10 },
    Hint { id: 2, text: "Swapping a hen for a rabbit adds two legs. You need 24 more.", price: 20 },
  ],
}

const handshakes: Sheet = Sheet {
  title: "Handshakes",
  question: "Twelve people meet, and each shakes hands once with each of the others. How many handshakes are there?",
  answer: 66,
  points: 60,
  hints: [
    Hint { id: 1, text: "Try it with three people, and then with four.", price: 5 },
    Hint { id: 2, text: "Each of the twelve shakes eleven hands.", price: 10 },
    Hint { id: 3, text: "12 × 11 counts each handshake twice, once from each end.", price: 25 },
  ],
}

const zigzag: Sheet = Sheet {
  title: "A zigzag sum",
  question: "What is 1 − 2 + 3 − 4 + … + 99 − 100?",
  answer: -50,
  points: 40,
  hints: [
    Hint { id: 1, text: "Take the terms two at a time.", price: 10 },
    Hint { id: 2, text: "Each pair comes to −1. How many pairs are there?", price: 15 },
  ],
}

const zeros: Sheet = Sheet {
  title: "A trail of zeros",
  question: "Multiply together all the whole numbers from 1 to 100. How many zeros does the result end with?",
  answer: 24,
  points: 100,
  hints: [
    Hint { id: 1, text: "You don't need to work out the product.", price: 0 },
    Hint { id: 2, text: "Each zero at the end comes from a factor of 2 × 5.", price: 15 },
    Hint { id: 3, text: "There are plenty of twos, so count the fives.", price: 20 },
    Hint {
      id: 4,
      text: "Twenty of the numbers have a five in them, and four of those have a second.",
      price: 35,
    },
  ],
}
