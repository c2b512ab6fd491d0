/* The table keeps its three columns on a phone, so a topic's name has to give way. */
.topic-records :global(td.wrap) { min-width: 0; overflow-wrap: anywhere }
