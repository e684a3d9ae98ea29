// A guide that a new crew can begin with, and then make their own.
import ../share/equipment { Equipment }
import ../share/family { Family }
import ./guide { Goal, Instructions, OtherSetup }
import ./names { Name }

// `after` has the names of its lead-ups, which have to come earlier in the list.
pub data StarterMove {
  name: Name,
  family: Family,
  needs: List<Equipment> = [],
  after: List<Text> = [],
  goal: Goal,
  instructions: Instructions,
  other_setups: List<OtherSetup> = [],
}

pub const starter_moves: List<StarterMove> = [
  StarterMove {
    name: "Dead hang",
    family: :pull,
    needs: [:high_bar],
    goal: "Hold for 30 seconds",
    instructions: "Grip the bar a little wider than your shoulders, thumbs wrapped around it. Hang with straight arms and breathe slowly.",
    other_setups: [
      OtherSetup {
        id: 1,
        needs: [:monkey_bars],
        note: "Hang from one rung near the middle, clear of the steps. Bend your knees if your feet reach the ground.",
      },
      OtherSetup {
        id: 2,
        needs: [:rings],
        note: "Hold a ring in each hand with your palms facing each other, and let them settle before you start counting.",
      },
    ],
  },
  StarterMove {
    name: "Incline row",
    family: :pull,
    needs: [:wall_bars],
    goal: "3 sets of 12",
    instructions: "Hold a rung at chest height and lean back with a straight body. Pull your chest to the rung, and lower slowly.",
    other_setups: [
      OtherSetup {
        id: 1,
        needs: [:low_bar],
        note: "Hold the bar and lean back only a little, with your feet under it. Pull your chest to the bar.",
      },
      OtherSetup {
        id: 2,
        needs: [:parallel_bars],
        note: "Stand at one end and hold a bar in each hand. Lean back a little, and pull your chest toward your hands.",
      },
    ],
  },
  StarterMove {
    name: "Scapular pull",
    family: :pull,
    needs: [:high_bar],
    after: ["Dead hang"],
    goal: "3 sets of 8",
    instructions: "From a hang, draw your shoulder blades down without bending your arms. Pause at the top.",
    other_setups: [
      OtherSetup {
        id: 1,
        needs: [:monkey_bars],
        note: "Hold one rung with both hands, and check that your head is clear of the next one.",
      },
      OtherSetup {
        id: 2,
        needs: [:rings],
        note: "Let the rings turn as they like, and move slowly so that they don't swing.",
      },
    ],
  },
  StarterMove {
    name: "Australian row",
    family: :pull,
    needs: [:low_bar],
    after: ["Incline row"],
    goal: "3 sets of 10",
    instructions: "Hang under the bar with your heels on the ground. Keep your hips up as you pull your chest to the bar.",
    other_setups: [
      OtherSetup {
        id: 1,
        needs: [:parallel_bars],
        note: "Hang between the bars with one in each hand and your heels on the ground. Pull your chest up between them.",
      },
    ],
  },
  StarterMove {
    name: "Negative pull-up",
    family: :pull,
    needs: [:high_bar],
    after: ["Scapular pull", "Australian row"],
    goal: "5 reps of 5 seconds each",
    instructions: "Jump until your chin is over the bar. Lower yourself at an even pace, all the way to straight arms.",
    other_setups: [
      OtherSetup {
        id: 1,
        needs: [:monkey_bars],
        note: "Start from the step at one end, with your head between two rungs. Don't jump up under a rung.",
      },
      OtherSetup {
        id: 2,
        needs: [:rings],
        note: "Jump until the rings are at your shoulders, and keep them close to you as you lower.",
      },
    ],
  },
  StarterMove {
    name: "Ring row",
    family: :pull,
    needs: [:rings],
    after: ["Australian row"],
    goal: "3 sets of 10",
    instructions: "Lean back until you're nearly level. Pull the rings to your ribs, letting your palms turn in.",
  },
  StarterMove {
    name: "Pull-up",
    family: :pull,
    needs: [:high_bar],
    after: ["Negative pull-up"],
    goal: "3 sets of 5",
    instructions: "Start from a still hang. Drive your elbows down until your chin clears the bar, without kicking.",
    other_setups: [
      OtherSetup {
        id: 1,
        needs: [:monkey_bars],
        note: "Use an end rung and face outward, so that your head doesn't meet the next rung at the top.",
      },
      OtherSetup {
        id: 2,
        needs: [:rings],
        note: "Pull until the rings reach your shoulders, letting your palms turn toward you. Stop any swing between reps.",
      },
    ],
  },
  StarterMove {
    name: "Chest-to-bar",
    family: :pull,
    needs: [:high_bar],
    after: ["Pull-up"],
    goal: "3 sets of 5",
    instructions: "Pull fast and lean back a little, until the bar touches you below the collarbones.",
  },
  StarterMove {
    name: "Rope climb",
    family: :pull,
    needs: [:rope],
    after: ["Pull-up"],
    goal: "Up and down twice",
    instructions: "Lock the rope between your feet, stand up, and reach higher. Come down hand under hand, and never slide.",
  },
  StarterMove {
    name: "Incline push-up",
    family: :push,
    needs: [:bench],
    goal: "3 sets of 12",
    instructions: "Put your hands on the bench and step back into a straight line. Lower your chest to its edge.",
    other_setups: [
      OtherSetup {
        id: 1,
        needs: [:low_bar],
        note: "Grip the bar a little wider than your shoulders, step back, and lower your chest to it.",
      },
      OtherSetup {
        id: 2,
        needs: [:parallel_bars],
        note: "Stand outside the bars and put both hands on the nearer one. Step back, and lower your chest to it.",
      },
    ],
  },
  StarterMove {
    name: "Knee push-up",
    family: :push,
    goal: "3 sets of 12",
    instructions: "Keep a straight line from your knees to your head. Lower your chest to the ground, with your elbows pointing back.",
  },
  StarterMove {
    name: "Support hold",
    family: :push,
    needs: [:parallel_bars],
    goal: "Hold for 30 seconds",
    instructions: "Hold yourself up on locked arms. Push the bars away, so that your shoulders stay below your ears.",
  },
  StarterMove {
    name: "Push-up",
    family: :push,
    after: ["Knee push-up", "Incline push-up"],
    goal: "3 sets of 10",
    instructions: "Hands under your shoulders, belly and glutes tight. Go down until your chest is a fist from the ground.",
  },
  StarterMove {
    name: "Negative dip",
    family: :push,
    needs: [:parallel_bars],
    after: ["Push-up", "Support hold"],
    goal: "5 reps of 5 seconds each",
    instructions: "Jump to a support hold. Lower slowly until your upper arms are level, then put your feet down.",
  },
  StarterMove {
    name: "Diamond push-up",
    family: :push,
    after: ["Push-up"],
    goal: "3 sets of 8",
    instructions: "Bring your hands together under your chest, and keep your elbows close to your ribs.",
  },
  StarterMove {
    name: "Dip",
    family: :push,
    needs: [:parallel_bars],
    after: ["Negative dip"],
    goal: "3 sets of 8",
    instructions: "Lean forward a little, lower until your upper arms are level, and press back up. Stop if your shoulders pinch.",
  },
  StarterMove {
    name: "Archer push-up",
    family: :push,
    after: ["Diamond push-up"],
    goal: "5 on each side",
    instructions: "Set your hands very wide. Lower toward one of them while the other arm stays straight.",
  },
  StarterMove {
    name: "Straight bar dip",
    family: :push,
    needs: [:low_bar],
    after: ["Dip"],
    goal: "3 sets of 6",
    instructions: "Hold yourself above one bar. Lean over it as you lower, with your legs reaching forward.",
    other_setups: [
      OtherSetup {
        id: 1,
        needs: [:parallel_bars],
        note: "Use just one of the bars, facing outward, so that your legs have room to reach forward.",
      },
    ],
  },
  StarterMove {
    name: "Muscle-up",
    family: :pull,
    needs: [:high_bar],
    after: ["Chest-to-bar", "Straight bar dip"],
    goal: "3 clean reps",
    instructions: "Pull the bar toward your lower ribs, bring both elbows over it together, and press up.",
  },
  StarterMove {
    name: "Ring muscle-up",
    family: :pull,
    needs: [:rings],
    after: ["Muscle-up", "Ring row"],
    goal: "2 clean reps",
    instructions: "Use a false grip. Pull the rings to your chest, keep them close as you lean through, and press out.",
  },
  StarterMove {
    name: "Ring dip",
    family: :push,
    needs: [:rings],
    after: ["Dip"],
    goal: "3 sets of 5",
    instructions: "Keep the rings against your body, and finish each rep with your arms locked.",
  },
  StarterMove {
    name: "Plank",
    family: :core,
    goal: "Hold for 60 seconds",
    instructions: "Rest on your forearms and toes. Tuck your hips under, and keep breathing.",
  },
  StarterMove {
    name: "Hollow hold",
    family: :core,
    after: ["Plank"],
    goal: "Hold for 30 seconds",
    instructions: "Lie down and press your lower back into the ground. Lift your shoulders and straight legs.",
  },
  StarterMove {
    name: "Decline sit-up",
    family: :core,
    needs: [:sit_up_bench],
    after: ["Plank"],
    goal: "3 sets of 12",
    instructions: "Hook your feet in and curl up slowly, with your arms crossed on your chest.",
  },
  StarterMove {
    name: "Hanging knee raise",
    family: :core,
    needs: [:high_bar],
    after: ["Hollow hold", "Dead hang"],
    goal: "3 sets of 10",
    instructions: "Bring your knees to your chest, and lower them without swinging.",
    other_setups: [
      OtherSetup {
        id: 1,
        needs: [:monkey_bars],
        note: "Hang from a rung near the middle, so that your knees are clear of the posts and steps.",
      },
      OtherSetup {
        id: 2,
        needs: [:rings],
        note: "The rings swing more than a bar does, so lift slowly and pause at the bottom of each rep.",
      },
    ],
  },
  StarterMove {
    name: "Tuck sit",
    family: :core,
    needs: [:parallettes],
    after: ["Hollow hold"],
    goal: "Hold for 20 seconds",
    instructions: "Press down with straight arms, and lift both knees toward your chest.",
    other_setups: [
      OtherSetup {
        id: 1,
        needs: [:parallel_bars],
        note: "Start from a support hold between the bars, and keep your shoulders down as you lift your knees.",
      },
    ],
  },
  StarterMove {
    name: "Wall bar leg raise",
    family: :core,
    needs: [:wall_bars],
    after: ["Hanging knee raise"],
    goal: "3 sets of 8",
    instructions: "Hang with your back against the rungs. Lift your straight legs above your hips.",
  },
  StarterMove {
    name: "L-sit",
    family: :core,
    needs: [:parallettes],
    after: ["Tuck sit"],
    goal: "Hold for 15 seconds",
    instructions: "From a tuck sit, straighten your legs until they're level, and point your toes.",
    other_setups: [
      OtherSetup {
        id: 1,
        needs: [:parallel_bars],
        note: "Start from a support hold, and lift your straight legs until they're level with the bars.",
      },
    ],
  },
  StarterMove {
    name: "Toes-to-bar",
    family: :core,
    needs: [:high_bar],
    after: ["Wall bar leg raise"],
    goal: "3 sets of 5",
    instructions: "Press the bar down with straight arms as you fold, until your toes touch it.",
  },
  StarterMove {
    name: "Dragon flag",
    family: :core,
    needs: [:bench],
    after: ["Decline sit-up", "Wall bar leg raise"],
    goal: "3 slow reps",
    instructions: "Grip the bench behind your head and rise onto your shoulder blades, not your neck. Lower in one straight line.",
  },
  StarterMove {
    name: "Tuck front lever",
    family: :core,
    needs: [:high_bar],
    after: ["Toes-to-bar", "Pull-up"],
    goal: "Hold for 15 seconds",
    instructions: "Hang with your knees tucked. Press the bar down with straight arms until your back is level.",
  },
  StarterMove {
    name: "Squat",
    family: :legs,
    goal: "3 sets of 20",
    instructions: "Stand with your feet a shoulder's width apart. Sit as low as you can with your heels down.",
  },
  StarterMove {
    name: "Glute bridge",
    family: :legs,
    goal: "3 sets of 15",
    instructions: "Lie with your knees bent. Push through your heels until your hips are in line with your knees.",
  },
  StarterMove {
    name: "Lunge",
    family: :legs,
    after: ["Squat"],
    goal: "12 on each leg",
    instructions: "Step back, and lower that knee until it nearly touches the ground.",
  },
  StarterMove {
    name: "Jump squat",
    family: :legs,
    after: ["Squat"],
    goal: "3 sets of 10",
    instructions: "Jump from a half squat, and land softly with your knees over your toes.",
  },
  StarterMove {
    name: "Bulgarian split squat",
    family: :legs,
    needs: [:bench],
    after: ["Lunge", "Glute bridge"],
    goal: "10 on each leg",
    instructions: "Rest your back foot on the bench. Lower until your front thigh is level.",
    other_setups: [
      OtherSetup {
        id: 1,
        needs: [:wall_bars],
        note: "Face away from the bars, and rest your back foot on a rung at about knee height.",
      },
    ],
  },
  StarterMove {
    name: "Bench jump",
    family: :legs,
    needs: [:bench],
    after: ["Jump squat"],
    goal: "3 sets of 6",
    instructions: "Check that the bench is dry and steady. Land on it with both feet, and step down.",
  },
  StarterMove {
    name: "Bench pistol",
    family: :legs,
    needs: [:bench],
    after: ["Bulgarian split squat"],
    goal: "8 on each leg",
    instructions: "On one leg, sit down slowly to the bench. Stand up again without rocking.",
  },
  StarterMove {
    name: "Pistol squat",
    family: :legs,
    after: ["Bench pistol"],
    goal: "3 on each leg",
    instructions: "Reach one leg and both arms forward, and squat all the way with your heel down.",
  },
  StarterMove {
    name: "Crow stand",
    family: :balance,
    after: ["Plank"],
    goal: "Hold for 20 seconds",
    instructions: "Rest your knees on your upper arms. Look ahead, and lean until your feet lift.",
  },
  StarterMove {
    name: "Pike push-up",
    family: :balance,
    after: ["Push-up"],
    goal: "3 sets of 8",
    instructions: "With your hips high, lower your head to a spot in front of your hands.",
  },
  StarterMove {
    name: "Wall handstand",
    family: :balance,
    needs: [:wall],
    after: ["Pike push-up"],
    goal: "Hold for 45 seconds",
    instructions: "Walk your feet up the wall until your chest is near it. Push tall through your shoulders.",
    other_setups: [
      OtherSetup {
        id: 1,
        needs: [:wall_bars],
        note: "Walk your feet up the rungs and rest your toes against one. Don't hook them in, so that you can always come down.",
      },
    ],
  },
  StarterMove {
    name: "Elbow lever",
    family: :balance,
    needs: [:parallettes],
    after: ["Crow stand"],
    goal: "Hold for 10 seconds",
    instructions: "Set your elbows inside your hip bones, and lean forward until your legs float.",
  },
  StarterMove {
    name: "Handstand",
    family: :balance,
    after: ["Wall handstand", "Crow stand"],
    goal: "Hold for 10 seconds",
    instructions: "Kick up gently and balance with your fingertips. Learn to cartwheel out of it first.",
  },
  StarterMove {
    name: "Tuck flag",
    family: :balance,
    needs: [:wall_bars],
    after: ["Wall handstand", "Pull-up"],
    goal: "10 seconds on each side",
    instructions: "Push with your lower arm and pull with the upper, both straight. Lift your tucked legs sideways.",
  },
  StarterMove {
    name: "Human flag",
    family: :balance,
    needs: [:pole],
    after: ["Tuck flag"],
    goal: "Hold for 5 seconds",
    instructions: "Kick up high, and lower your straight body until it's level. Keep your hips stacked.",
  },
]
