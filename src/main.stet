// collector --listen HOST:PORT [--max-nodes N]
//
// Merges sampled call stacks into a call tree for each release. README.md has the protocol.
import cli
import net
import tasks
import server/listener
import ./room { Ledger, Tables }
import ./state { Shared }
import ./talk

type NodeLimit = Int where 2 <= it <= 500_000

data Options is cli.Cli {
  listen: net.Address,             // where senders and readers connect
  max_nodes: NodeLimit = 100_000,  // how large a release's tree may grow before it's pruned
}

// The exit code is 2 for a bad option, and 1 for any other failure.
fn main() {
  Options { listen: address, max_nodes } = cli.read<Options>("collector")
  with Shared = state.new(max_nodes), Tables = Ledger() {
    has_listened = listener.serve(
      address.host,
      address.port,
      talk.options,
      port => Console.line("listening on {address.line_with_port(port)}"),
      connection => talk.handle_connection(edit connection),
      talk.send_goodbye,
    )
    if not has_listened { tasks.quit(1) }
  }
}
