// What the keeper asks for, in order. A goal is met by a single day's round.
import ./forecast { Forecast }

pub table Measure | noun: Str {
  plots           | "plots watered"
  palms           | "palms"
  families        | "families with a turn"
  silt            | "silt plots watered"
  harvest         | "baskets in a day"
}

pub fn Measure.of(self, forecast: Forecast) -> Int {
  match self {
    :plots => forecast.watered().size
    :palms => forecast.gardens.sum(garden => garden.plot.palms)
    :families => forecast.shares.count(share => share.minutes > 0)
    :silt => forecast.watered().count(garden => garden.is_on_silt)
    :harvest => forecast.harvest()
  }
}

pub data Goal { title: Text, advice: Text, targets: List<(Measure, Int)>, reward: u8 }

pub const goals: List<Goal> = [
  Goal {
    title: "A garden",
    advice: "Sow three more plots beside the channels, and then open the spring.",
    targets: [(:plots, 6)],
    reward: 20,
  },
  Goal {
    title: "A grove",
    advice: "Plant palms in the plots. A crop in the shade drinks less.",
    targets: [(:palms, 9)],
    reward: 40,
  },
  Goal {
    title: "A hamlet",
    advice: "More plots need more hands. Build a house, and dig the channels onward.",
    targets: [(:families, 3), (:plots, 10)],
    reward: 50,
  },
  Goal {
    title: "Good earth",
    advice: "The dark silt doubles a crop. Go the short way, since every channel takes time to fill.",
    targets: [(:silt, 3)],
    reward: 70,
  },
  Goal {
    title: "A village",
    advice: "The day is getting full. Sow both banks of a channel, and keep the palms close.",
    targets: [(:plots, 18), (:harvest, 80)],
    reward: 120,
  },
  Goal {
    title: "A great oasis",
    advice: "Every minute counts now. Is each branch and each melon worth its water?",
    targets: [(:plots, 26), (:harvest, 125)],
    reward: 200,
  },
]

pub fn Goal.is_met_by(self, forecast: Forecast) -> Bool {
  @targets.all(((measure, target)) => measure.of(forecast) >= target)
}
