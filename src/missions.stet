// The missions, in the order in which they teach their ideas.
part proofs/missions

import ./design { Design }
import ./flight { meets_every_fault }
import ./rules { Rules }
import ./verdict

pub data Mission {
  title: Text,
  briefing: Text,
  tip: Text,
  rules: Rules,
  // As `Design.from_picture` reads it.
  solution_picture: Text,
  // What a launch sends, unless the student has kept a message of their own.
  message: Text,
}

// It's wired by the same calls as a player's design, so it's within the wiring limits.
pub fn Mission.solution(self) -> Design {
  claim result.rules == @rules

  Design.from_picture(@rules, @solution_picture) catch _ {
    panic("a known solution passes its wiring limit")
  }
}

// The build works this out.
const every_solution_wins = missions.all(mission => verdict.first_flaw(mission.solution()) is none)

pub proof fn every_mission_can_be_won() { claim every_solution_wins }

const every_message_is_long_enough =
  missions.all(mission => meets_every_fault(mission.rules, mission.message))

// So the faults always strike a mission's own message in the order in which they're listed.
pub proof fn every_message_meets_every_fault() {
  claim every mission in missions { meets_every_fault(mission.rules, mission.message) }

  prove every_message_is_long_enough
}

pub const missions: List<Mission> = [
  Mission {
    title: "First Light",
    briefing: "Radiation may flip any one of three bits. A check sounds its alarm when an odd number "
      + "of the bits wired to it flip. Wire checks A and B so that the alarms say which bit it was.",
    tip: "Read down a column: those are the alarms that its bit sounds. A bit can be wired to A, "
      + "to B, or to both.",
    rules: Rules { bits: 3, checks: 2 },
    solution_picture: "x.x .xx",
    message: "HELLO FROM ORBIT",
  },
  Mission {
    title: "Seven Sisters",
    briefing: "The star tracker has seven bits to guard, and room for only three checks. "
      + "Your instructor says that this is exactly enough.",
    tip: "Count from 1 to 7 in binary, and write each number down a column.",
    rules: Rules { bits: 7, checks: 3 },
    solution_picture: "x.x.x.x .xx..xx ...xxxx",
    message: "THE PLEIADES ARE LOVELY TONIGHT",
  },
  Mission {
    title: "Who Checks the Checks?",
    briefing: "Each check keeps a bit of its own in memory, and now that can flip too. It sounds "
      + "only its own alarm. Don't let the satellite blame good data for that.",
    tip: "A lone alarm now means that a check bit flipped, so every data bit needs at least two "
      + "wires.",
    rules: Rules { bits: 4, checks: 3, has_failing_checks: true },
    solution_picture: "xx.x x.xx .xxx",
    message: "ALL CHECKS PRESENT AND CORRECT",
  },
  Mission {
    title: "Copper Budget",
    briefing: "The check bits are shielded again, but the shield is heavy, and every gram counts. "
      + "Guard a whole byte with no more than 12 wires.",
    tip: "Spend the cheap columns first. Four need only one wire each, and the next cheapest "
      + "need two.",
    rules: Rules { bits: 8, checks: 4, max_wires: 12 },
    solution_picture: "x.x.x... .xx...x. ...xx..x .....xxx",
    message: "TRAVELING LIGHT AND FEELING FINE",
  },
  Mission {
    title: "Shields Off",
    briefing: "The shield didn't make the weight limit, so check bits can fail once more. "
      + "You get six more wires to make up for it.",
    tip: "Columns with one wire belong to the check bits. How many different columns have "
      + "exactly two?",
    rules: Rules { bits: 8, checks: 4, has_failing_checks: true, max_wires: 18 },
    solution_picture: "xx.xx.x. x.xx.xx. .xxx...x ....xxxx",
    message: "NO SHIELD, NO PROBLEM, PLEASE SEND SNACKS",
  },
  Mission {
    title: "Glancing Blow",
    briefing: "A particle that comes in at an angle can flip two neighboring bits at once. "
      + "A check that watches both counts two flips, which is even, and stays quiet. "
      + "The order of the columns matters now.",
    tip: "A double flip sounds the alarms on which its two columns differ. Start with four bits "
      + "that have one wire each, and see which sets are left.",
    rules: Rules { bits: 5, checks: 4, has_double_flips: true },
    solution_picture: "x...x .x... ..x.x ...x.",
    message: "THAT ONE ONLY GRAZED ME, HONEST",
  },
  Mission {
    title: "Two-Pin Gates",
    briefing: "The only parity gates left in the lab have two inputs, so each check can watch "
      + "just two bits. Neighbors still flip together.",
    tip: "There are only eight wires for six bits. Give the first four bits a check each. The last "
      + "two then need pairs of checks that no double flip sounds yet.",
    rules: Rules { bits: 6, checks: 4, has_double_flips: true, max_wires_per_check: 2 },
    solution_picture: "x...x. .x...x ..x.x. ...x.x",
    message: "BUILT FROM SPARE PARTS AND STILL FLYING",
  },
  Mission {
    title: "Solar Flare",
    briefing: "The Sun is waking up. Four checks can make 15 sets of alarms, and you need 13 of "
      + "them.",
    tip: "If every column is as cheap as it can be, nothing fits bit 7. So give bit 1 one wire and "
      + "bit 2 all four. Then work from left to right, taking a cheapest column that doesn't clash. "
      + "Each new column uses up two sets of alarms: its own, and its difference from the column "
      + "before.",
    rules: Rules { bits: 7, checks: 4, has_double_flips: true, max_wires: 12 },
    solution_picture: "xx...xx .xx..x. .x.x... .x..x.x",
    message: "AURORA OVER BOTH POLES, WISH YOU WERE HERE",
  },
  Mission {
    title: "Van Allen Belt",
    briefing: "Nothing is safe here. The check bits lie right after the data in memory, and any "
      + "bit or any two neighbors can flip, even bit 5 with check bit A.",
    tip: "The check bits already use A, B, A+B, B+C and so on. Give each data bit its own two "
      + "checks that aren't next to each other. Order matters: let no two neighbors share a check, "
      + "not even bit 5 and check bit A.",
    rules: Rules {
      bits: 5,
      checks: 5,
      has_failing_checks: true,
      has_double_flips: true,
      max_wires: 12,
      max_wires_per_check: 3,
    },
    solution_picture: "x..x. .x..x x.x.. .x.x. ..x.x",
    message: "THROUGH THE BELTS WITH EVERY BIT IN PLACE",
  },
  Mission {
    title: "Graduation Flight",
    briefing: "This one really flies. A whole byte, 25 faults and only 31 sets of alarms to go "
      + "around. The rest of the school is watching.",
    tip: "Only six pairs of checks aren't taken by the check bits, so at least two columns need "
      + "three wires. Work back from bit 8, which sits next to A.",
    rules: Rules {
      bits: 8,
      checks: 5,
      has_failing_checks: true,
      has_double_flips: true,
      max_wires: 20,
      max_wires_per_check: 5,
    },
    solution_picture: "x.xx..x. .xx.xx.. x.x.x..x .x..x.x. ...x.x.x",
    message: "GREETINGS TO THE SUMMER SCHOOL: YOU ALL PASS WITH HONORS",
  },
]
