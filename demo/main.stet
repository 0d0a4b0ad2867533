// A game with three tasks: particles allocate fast, chat slowly, and the renderer only moves
// references around. Its frames have time to spare at first, and then a battle uses it all up.

import marker { Heap, Report, Task }

const particles = Task(1)
const chat = Task(2)
const renderer = Task(3)

const particle_count = 5000
const message_count = 200

fn play_frame(edit heap: Heap, frame: Int) {
  sparks = heap.get(heap.roots(), 0) else panic("main stores the particles' array")
  messages = heap.get(heap.roots(), 1) else panic("main stores the messages' array")

  // Each new object is stored at once, and the one that it replaces becomes garbage.
  for n in frame * 100..(frame + 1) * 100 {
    heap.set(sparks, n % particle_count, heap.allocate(particles, slots: 1, payload: 40))
  }

  heap.set(messages, frame % message_count, heap.allocate(chat, slots: 0, payload: 240))

  // The renderer's camera follows a particle.
  heap.set(heap.roots(), 2, heap.get(sparks, frame % particle_count))
}

const headings = "cycle,start kB,peak kB,slices,largest,spare,particles,chat,renderer,debts"

fn print_report(report: Report) {
  var numbers: List<Int> = [report.number, report.start_bytes / 1000, report.peak_bytes / 1000]
  numbers.extend([report.slice_count(), report.largest_slice(), report.spare_work])
  for task in [particles, chat, renderer] { numbers.push(report.accounts.get(task)?.worked else 0) }
  numbers.push(report.accounts.values().sum(account => account.debt))
  Console.print(numbers.map(number => "{number}".pad_start(10)).join(""))
}

fn main() {
  var heap = Heap.new(goal: 1_000_000, root_slots: 3, slice_budget: 500)
  heap.set(heap.roots(), 0, heap.allocate(particles, slots: particle_count))
  heap.set(heap.roots(), 1, heap.allocate(chat, slots: message_count))

  Console.print("The goal is 1000 kB, and a slice's budget is 500 units of work.")
  Console.print(headings.split(',').map(heading => heading.pad_start(10)).join(""))
  for frame in 0..800 {
    if frame == 450 {
      Console.print("The battle begins, and there's no more spare time.")
    }

    play_frame(edit heap, frame)
    if frame < 450 {
      for _ in 0..3 { heap.idle() }
    }

    for report in heap.take_reports() { print_report(report) }
  }
}
