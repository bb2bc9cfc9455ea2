// The first screen after signing in.
import ./layout { Empty, Shell }

view Home() at "/" in Shell {
  <Empty title="Every gym is open">"When one is due to close, it will be listed here."</Empty>
}
