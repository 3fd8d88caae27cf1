// Places a graph of tasks on workers of different speeds.

pub module
