# Topic Tree Mover

A full-screen editor for a message broker's tree of topics. So far it lists them.
