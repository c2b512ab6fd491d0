.topic-list > * { margin-block: 0 }
li > div { min-width: 0; overflow-wrap: anywhere }
