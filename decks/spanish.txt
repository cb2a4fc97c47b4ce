# Spanish words that learners often exchange.
to be (what something is) = ser
to know (a fact) = saber
dog = perro
to ask (a question) = preguntar
tired = cansado
to be (how or where something is) = estar
to take (from here to there) = llevar
but = pero
to know (a person or a place) = conocer
married = casado
to ask (for something) = pedir
to bring (from there to here) = traer
to sit down = sentarse
hair = cabello
to feel (well or ill) = sentirse
horse = caballo
you = tú
your = tu

# These share a prompt, so either answer is accepted.
car = coche
car = carro
