// Checks that compressing doesn't copy a broad entry's value for each of the entries under it.

import prefixes { Address, Prefix, Table }
import random
import unix { Process }

const megabyte = 1_000_000

fn peak_memory() -> Int {
  :ok(_, _, bytes) = Process.resource_usage() else panic("a process can measure itself")
  bytes
}

fn main() {
  var table = Table<Text>.new(32), rng = random.new(1)
  table.insert(Prefix.everything(32), "x".repeat(10_000))
  for index in 0..10_000 {
    address = Address.of(32, rng.next() >> 32) else panic("the number fits the width")
    table.insert(Prefix.containing(address, 24) else panic("the length fits"), "hop {index}")
  }

  before = peak_memory()
  compressed = table.compressed()
  growth = peak_memory() - before
  Console.print("compress {table.size} to {compressed.size}: {growth / megabyte} MB")
  if growth > 32 * megabyte { panic("compressing took too much memory") }
}
