// Calls the library on a cantilever with a load at its tip.
import ../src/frame/analysis { analyze }
import ../src/frame/model { Joint, JointLoad, LoadCase, Member, Model, Support }

fn main() {
  model = Model {
    joints: [Joint { name: "wall", x: 0.0, y: 0.0 }, Joint { name: "tip", x: 4.0, y: 0.0 }],
    members: [Member { name: "arm", start: "wall", end: "tip", ea: 2e6, ei: 4e4 }],
    supports: [Support { joint: "wall", holds: [:x, :y, :rotation] }],
    cases: [LoadCase { name: "hoist", joint_loads: [JointLoad { joint: "tip", fy: -15.0 }] }],
  }

  match analyze(model) {
    :unstable(mechanisms) => Console.print("It's free to move: {mechanisms}")
    :solved(results) => {
      hoist = results.get("hoist") else panic("every case is solved")
      tip = hoist.displacement("tip") else panic("every joint is listed")
      middle = hoist.member("arm")?.section(2.0) else panic("2 is on the arm")
      Console.print("The tip moves by {tip.y.to_fixed(3)}.")
      Console.print("The moment halfway is {middle.moment.to_fixed(1)}.")
    }
  }
}
