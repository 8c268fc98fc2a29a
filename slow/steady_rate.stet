// The built server keeps up with README.md's rate for longer than its queue could hide a backlog.
//
//     stet build && stet build slow/steady_rate.stet -o tmp/steady_rate
//     cd "$(mktemp -d)" && PROGRAM=$OLDPWD/tmp/main PORT=9000 $OLDPWD/tmp/steady_rate
import ../test/market { Load }

fn main() {
  // The one chart is there to notice if saving falls behind.
  market.run(Load {
    name: "stocks",
    trades_per_second: 10_000,
    seconds: 120,
    stocks: 3_000,
    charts: 1,
    habit: :follow,
  })

  market.run(Load { name: "refetching", trades_per_second: 5_000, seconds: 120, charts: 200 })
  market.run(Load {
    name: "following",
    trades_per_second: 10_000,
    seconds: 120,
    charts: 3_000,
    habit: :follow,
  })
}
