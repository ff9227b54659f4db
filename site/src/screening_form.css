.running-order { --gap: .5rem; overflow-wrap: anywhere }
.running-order .talk-text { flex: 1 }
.spare-talk { height: auto; padding-block: .35rem; text-align: start; white-space: normal }
