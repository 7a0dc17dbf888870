# How Cases Really Move
A TCP server that collects case events and discovers the workflow behind them.
