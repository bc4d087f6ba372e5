form:not(.input) { display: contents }
