// Nothing in this folder runs. Most of its functions play out any run of steps on the real code,
// and claim a rule about how that ends. A file is proved only if main.stet leads to it, so list
// each new one here. refusals.stet comes in by way of commands.stet, whose claims use it.
import ./history
import ./privacy
import ./protected_threads
import ./pushes
import ./reply_audience
import ./reply_flood
