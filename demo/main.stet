// A program that uses the package. It tidies a small routing table, takes a block out of service,
// looks for room to put it elsewhere, and then reviews the change and rolls it out.

import prefixes { Address, Prefix, Table, from_range }

fn print_routes(title: Str, routes: Table<Text>) {
  Console.print("{title}:")
  for entry in routes.entries() { Console.print("  {entry.prefix} -> {entry.value}") }
}

fn main() {
  var routes = Table<Text>.new(32)
  routes.insert(Prefix.parse("10.0.1.0/24"), "west")
  routes.insert(Prefix.parse("10.0.0.0/24"), "east")
  for prefix in from_range(Address.parse("10.0.2.0"), Address.parse("10.0.7.255")) {
    routes.insert(prefix, "east")
  }

  print_routes("As entered", routes)
  Console.print("10.0.1.9 goes {routes.lookup(Address.parse("10.0.1.9")) else "nowhere"}")

  var tidy = routes.compressed()
  print_routes("Compressed", tidy)

  tidy.carve(Prefix.parse("10.0.6.0/23"))
  print_routes("Without 10.0.6.0/23", tidy)
  if routes.first_difference(tidy) is some(address) { Console.print("First change: {address}") }

  Console.print("Free in 10.0.0.0/20: {tidy.gaps_in(Prefix.parse("10.0.0.0/20"))}")

  for run in routes.changes_to(tidy) {
    Console.print(
      "{run.first} to {run.last}: {run.before else "nowhere"} -> {run.after else "nowhere"}"
    )
  }

  plan = routes.plan_to(tidy)
  Console.print("Rollout, with a peak of {plan.peak} entries:")
  for step in plan.steps {
    routes.apply([step])
    Console.print("  {step}")
  }
}
