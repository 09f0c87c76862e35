// A list of commands that the mill would accept, with the state that it's in between them.
import ./command { Command }
import ./state { Refusal, State }
import ./stock { Stock }
import ./sweep { Sweep }
import ./units { Point }

// `states[n]` is the state once the first n commands have run.
pub type Program {
  pub readonly stock: Stock,
  pub readonly commands: List<Command>,
  pub readonly states: List<State>,
}
  claim @states.size == @commands.size + 1
  claim @commands.is_empty() or @commands[0] is :home
  claim @states[0] == State { tip: @stock.home() }
  claim every i in 0..@commands.size { leads_to(@states[i], @commands[i], @stock, @states[i + 1]) }
  claim every at in @states { at.tool is not none or at.tip == @stock.home() }

spec fn leads_to(before: State, next: Command, block: Stock, after: State) -> Bool {
  reached = before.after(next, block) catch _ { return false }
  reached == after
}

pub proof fn later_state_covers(job: Program, earlier: Int, later: Int) {
  require 0 <= earlier <= later <= job.commands.size

  claim job.states[earlier].is_covered_by(job.states[later])

  if earlier < later { later_state_covers(job, earlier, later - 1) }
}

// Nobody knows where the tool is before a program starts. The first state says that it's at home,
// which is true as soon as the first command has run.
pub fn Program.new(block: Stock) -> Program {
  Program { stock: block, commands: [], states: [State { tip: block.home() }] }
}

pub fn Program.size(self) -> Size { @commands.size }

pub fn Program.last_state(self) -> State { @states[@commands.size] }

pub fn Program.add(edit self, take next: Command) {
  if @commands.is_empty() and next is not :home { fail Refusal.not_homed }
  @states.push(@last_state().after(next, @stock))
  @commands.push(next)
}

// The tool passes through this point as it runs a command.
pub spec fn Program.touches(self, index: Int, point: Point) -> Bool {
  0 <= index < @commands.size
    and @states[index].tool is some(tool)
    and Sweep {
      from: @states[index].tip,
      to: @states[index + 1].tip,
      diameter: tool.diameter,
    }.touches(point)
}

// Returns the straight path from before a command to after it, or none if there's no tool yet.
pub fn Program.sweep(self, index: Size) -> Sweep? {
  require index < @commands.size

  tool = try @states[index].tool
  Sweep { from: @states[index].tip, to: @states[index + 1].tip, diameter: tool.diameter }
}
