# precedent

A compact index of paired Arabic and English sentences, which shows how a newsroom has translated a
phrase before.
