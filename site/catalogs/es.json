{
  "deps/extra/data_table/data_table.Say.table_search: Search": "Buscar",
  "deps/extra/data_table/data_table.Say.table_filter: Filter by {column}": "Filtrar por {column}",
  "deps/extra/data_table/data_table.Say.table_filter_in_use: Filter by {column} ({count, number})": "Filtrar por {column} ({count, number})",
  "deps/extra/data_table/data_table.Say.table_yes: Yes": "Sí",
  "deps/extra/data_table/data_table.Say.table_no: No": "No",
  "deps/extra/data_table/data_table.Say.table_number: {n, number}": "{n, number}",
  "deps/extra/data_table/data_table.Say.table_reset: Reset": "Restablecer",
  "deps/extra/data_table/data_table.Say.table_columns: Columns": "Columnas",
  "deps/extra/data_table/data_table.Say.table_resize: Resize {column}": "Cambiar el ancho de {column}",
  "deps/extra/data_table/data_table.Say.table_sort: Sort by": "Ordenar por",
  "deps/extra/data_table/data_table.Say.table_unsorted: Default order": "Orden habitual",
  "deps/extra/data_table/data_table.Say.table_ascending: {column}, ascending": "{column}, ascendente",
  "deps/extra/data_table/data_table.Say.table_descending: {column}, descending": "{column}, descendente",
  "deps/extra/data_table/data_table.Say.table_sort_rank: {column}, sort {rank, number}": "{column}, orden {rank, number}",
  "deps/extra/data_table/data_table.Say.table_blank: (blank)": "(en blanco)",
  "deps/extra/data_table/data_table.Say.table_loading: Loading…": "Cargando…",
  "deps/extra/data_table/data_table.Say.table_no_rows: Nothing here yet": "Aún no hay nada",
  "deps/extra/data_table/data_table.Say.table_no_matches: No results": "Sin resultados",
  "deps/extra/data_table/data_table.Say.table_no_matches_hint: Try other words, or fewer filters.": "Prueba con otras palabras o con menos filtros.",
  "deps/extra/data_table/data_table.Say.table_clear_filters: Clear filters": "Quitar los filtros",
  "deps/extra/data_table/data_table.Say.table_select_row: Select {row}": "Seleccionar {row}",
  "deps/extra/data_table/data_table.Say.table_select_page: Select all rows shown": "Seleccionar todas las filas visibles",
  "deps/extra/data_table/data_table.Say.table_select_all: Select all {total, number}": "Seleccionar las {total, number}",
  "deps/extra/data_table/data_table.Say.table_selected: {count, number} of {total, number} selected": "{count, number} de {total, number} seleccionadas",
  "deps/extra/data_table/data_table.Say.table_clear_selection: Clear selection": "Quitar la selección",
  "deps/extra/data_table/data_table.Say.table_showing: {first, number}–{last, number} of {total, number}": "{first, number}–{last, number} de {total, number}",
  "deps/extra/data_table/data_table.Say.table_page_size: Rows per page": "Filas por página",
  "deps/extra/data_table/pagination.Say.pagination_pages: Pages": "Páginas",
  "deps/extra/data_table/pagination.Say.pagination_page: Page {page, number}": "Página {page, number}",
  "deps/extra/data_table/pagination.Say.pagination_number: {page, number}": "{page, number}",
  "deps/extra/data_table/pagination.Say.pagination_previous: Previous page": "Página anterior",
  "deps/extra/data_table/pagination.Say.pagination_next: Next page": "Página siguiente",
  "site/src/words.Say.edit_named: Edit {name}": "Editar {name}",
  "site/src/words.Say.remove_named: Remove {name}": "Quitar {name}",
  "site/src/words.Say.ask_to_remove: Remove {name} from the list?": "¿Quitar {name} de la lista?",
  "site/src/words.Say.part_on_car: {part} on the {car}": "{part} en el {car}",
  "site/src/words.Say.count_bolted_on: {count} bolted on": "a {count} {count, plural, one {le} other {les}} entró directo",
  "site/src/words.Say.count_machined: {count} needed machining": "a {count} {count, plural, one {le} other {les}} llevó torno",
  "site/src/words.Say.count_no_fit: {count} wouldn't fit": "a {count} no {count, plural, one {le} other {les}} sirvió",
  "site/src/words.Say.lead_reason: It bolted on to the {partner}, and both cars have taken the same {count} other parts of this kind.": "Le entró directo al {partner}, y los dos carros tienen en común otras {count} piezas de este tipo.",
  "site/src/words.Say.other_partners: {count, plural, one {Another partner has} other {Other partners have}} taken it too: {names}.": "También le entró a {count, plural, one {otro carro afín} other {otros carros afines}}: {names}.",
  "site/src/words.Say.leads_worth_trying: {count, plural, =0 {No leads yet} one {# lead worth trying} other {# leads worth trying}}": "{count, plural, =0 {Aún no hay pistas} one {# pista para probar} other {# pistas para probar}}",
  "site/src/words.Say.try_on: Try it on the {car}": "Pruébala en el {car}",
  "site/src/words.Say.count_proven: {count} proven": "{count, plural, one {# comprobada} other {# comprobadas}}",
  "site/src/words.Say.count_leads: {count, plural, one {# lead} other {# leads}}": "{count, plural, one {# pista} other {# pistas}}",
  "site/src/words.Say.count_disputed: {count} disputed": "{count} en discusión",
  "document: What Fit the Old Taxi": "Qué le sirvió al almendrón",
  "text: Keep mine": "Dejar lo mío",
  "text: Use theirs": "Usar lo suyo",
  "text: This changed while you were editing.": "Esto cambió mientras lo editabas.",
  "text: This isn't valid.": "Esto no es válido.",
  "text: Enter a whole number.": "Escribe un número entero.",
  "text: Choose one of the options.": "Elige una de las opciones.",
  "text: Part of this form may not have loaded. Continue anyway?": "Puede que parte del formulario no haya cargado. ¿Seguir de todos modos?",
  "text: This form hasn't finished loading. Please try again.": "El formulario no ha terminado de cargar. Inténtalo de nuevo.",
  "text: This page changed before you could answer “{text}”": "La página cambió antes de que respondieras a «{text}»",
  "text: Signing out. Please keep this page open while your changes are sent.": "Cerrando la sesión. Deja la página abierta mientras se envían tus cambios.",
  "text: You're signed out on this device. Waiting for the server.": "Cerraste la sesión en este equipo. Esperando al servidor.",
  "text: There's nothing at this address.": "No hay nada en esta dirección.",
  "text: That wasn't saved, because the server can't be reached. Please try again.": "No se guardó, porque no hay conexión con el servidor. Inténtalo de nuevo.",
  "text: Something wasn't saved, because you were being signed in or out. Please try again.": "Algo no se guardó, porque estabas entrando o saliendo. Inténtalo de nuevo.",
  "text: {reason} An earlier try may have been saved, so please check.": "{reason} Puede que se haya guardado un intento anterior, así que revísalo.",
  "text: Part of it may have been done, so please check.": "Puede que una parte se haya hecho, así que revísalo.",
  "text: That wasn't saved, because this has changed since you opened it. Please check it and try again.": "No se guardó, porque esto cambió desde que lo abriste. Revísalo e inténtalo de nuevo.",
  "text: A change wasn't kept, because its item has been closed, replaced or removed.": "Un cambio no se guardó, porque su elemento se cerró, se sustituyó o se quitó.",
  "text: Waiting for the server. Please keep this page open.": "Esperando al servidor. Deja la página abierta.",
  "text: This page couldn't be brought up to date. It will keep trying.": "No se pudo actualizar la página. Seguirá intentándolo.",
  "text: It will keep trying.": "Seguirá intentándolo.",
  "text: That was saved, but this page couldn't be brought up to date. {reason}": "Se guardó, pero no se pudo actualizar la página. {reason}",
  "text: A change made by the previous account may or may not have been saved.": "No se sabe si se guardó un cambio de la cuenta anterior.",
  "text: Your last change may not have been saved before you left. Please check.": "Puede que tu último cambio no se haya guardado antes de salir. Revísalo.",
  "text: Your last change wasn't saved before you left.": "Tu último cambio no se guardó antes de salir.",
  "text: There have been too many tries. Please wait a while, and try again.": "Ha habido demasiados intentos. Espera un rato e inténtalo de nuevo.",
  "text: Your earlier try was saved, so this one wasn't sent. Please check.": "Tu intento anterior se guardó, así que este no se envió. Revísalo.",
  "text: Your earlier try may have been saved, so this one wasn't sent. Please check, and try again if you still need to.": "Puede que tu intento anterior se haya guardado, así que este no se envió. Revísalo, y repítelo si hace falta.",
  "text: That didn't get through, and wasn't saved. Please try again.": "No llegó, y no se guardó. Inténtalo de nuevo.",
  "text: This page is out of date. Please reload it.": "Esta página está desactualizada. Recárgala.",
  "text: That was saved, but this page is out of date. Please reload it.": "Se guardó, pero esta página está desactualizada. Recárgala.",
  "text: That was saved, but the server's reply was lost. Please reload the page.": "Se guardó, pero la respuesta del servidor se perdió. Recarga la página.",
  "text: The server isn't answering, so your change may not have been saved. This page will keep checking.": "El servidor no responde, y puede que tu cambio no se haya guardado. La página seguirá comprobándolo.",
  "text: The change that this page was checking on was saved after all.": "El cambio que la página estaba comprobando sí se guardó.",
  "text: That was the same as your earlier try, so it's been saved only once.": "Era igual que tu intento anterior, así que se guardó una sola vez.",
  "text: The server refused to sign you out, so you may still be signed in.": "El servidor no aceptó cerrar tu sesión, así que puede seguir abierta.",
  "text: The server didn't answer. Please try again.": "El servidor no respondió. Inténtalo de nuevo.",
  "text: You're signed in now. Please try again.": "Ya entraste. Inténtalo de nuevo.",
  "text: Done": "Listo",
  "text: Dismiss": "Descartar",
  "text: That could be two numbers. Write {whole} or {decimal}.": "Eso puede leerse de dos maneras. Escribe {whole} o {decimal}.",
  "text: This changed to “{text}” while you were editing.": "Esto cambió a «{text}» mientras lo editabas.",
  "text: This page has changed, and your text may not have been saved. You had typed: “{text}”": "La página cambió, y puede que tu texto no se haya guardado. Habías escrito: «{text}»",
  "text: This page changed as it loaded, so nothing was done. Please try again.": "La página cambió al cargar, así que no se hizo nada. Inténtalo de nuevo.",
  "text: Some of what you typed was missed while the form was busy. Please check the form before you send it.": "Parte de lo que escribiste se perdió mientras el formulario estaba ocupado. Revísalo antes de enviarlo.",
  "text: The form was busy, so it didn't take what you typed: “{text}”": "El formulario estaba ocupado y no recogió lo que escribiste: «{text}»",
  "text: The form was busy, so your last press didn't count.": "El formulario estaba ocupado, así que tu último toque no contó.",
  "text: This is required.": "Esto es obligatorio.",
  "text: That changed just as you pressed it, so nothing was done. Please check it and press again.": "Eso cambió justo cuando lo tocaste, así que no se hizo nada. Revísalo y toca otra vez.",
  "text: Some changes haven't been saved. Sign out anyway?": "Hay cambios sin guardar. ¿Salir de todos modos?",
  "text: Please sign in.": "Entra con tu cuenta.",
  "text: The server refused that.": "El servidor lo rechazó.",
  "text: Something went wrong.": "Algo salió mal.",
  "text: The server can't be reached. Please try again.": "No hay conexión con el servidor. Inténtalo de nuevo.",
  "text: This may or may not have been saved. Please check.": "No se sabe si esto se guardó. Revísalo.",
  "text: This page did not load fully.": "La página no cargó completa.",
  "text: Reload": "Recargar",
  "text: (what you haven't saved will be lost)": "(se perderá lo que no hayas guardado)",
  "text: What you had typed here has been put back.": "Se recuperó lo que habías escrito aquí.",
  "text: Enter a name of up to 100 characters.": "Escribe un nombre de hasta 100 caracteres.",
  "text: Keep the notes to 1,000 characters.": "Las notas no pueden pasar de 1000 caracteres.",
  "text: Enter a name of up to 60 characters.": "Escribe un nombre de hasta 60 caracteres.",
  "text: Enter the whole year, such as 1955.": "Escribe el año completo, como 1955.",
  "text: Your password has been changed.": "Se cambió tu contraseña.",
  "text: Current password": "Contraseña actual",
  "text: New password": "Contraseña nueva",
  "text: Change password": "Cambiar la contraseña",
  "text: Your name is saved.": "Se guardó tu nombre.",
  "text: The name on your results": "El nombre que llevan tus resultados",
  "text: Change name": "Cambiar el nombre",
  "text: Your account": "Tu cuenta",
  "text: Back to the start": "Volver al inicio",
  "text: Year": "Año",
  "text: Make and model": "Marca y modelo",
  "text: Color to draw it in": "Color para dibujarlo",
  "text: Notes": "Notas",
  "text: New car": "Nuevo carro",
  "text: Edit the car": "Editar el carro",
  "text: Mechanics have reported on this car, so it can't be renamed.": "Ya hay resultados de este carro, así que no se le puede cambiar el nombre.",
  "text: Turquoise": "Turquesa",
  "text: Flamingo": "Flamenco",
  "text: Cherry": "Cereza",
  "text: Mango": "Mango",
  "text: Lime": "Limón",
  "text: Cobalt": "Cobalto",
  "text: Violet": "Violeta",
  "text: Cream": "Crema",
  "text: Nobody has reported on this car yet.": "Nadie ha reportado nada de este carro todavía.",
  "text: That car is no longer listed.": "Ese carro ya no está en la lista.",
  "text: Go to the cars": "Ir a los carros",
  "text: Cars": "Carros",
  "text: The models that we keep on the road.": "Los modelos que mantenemos rodando.",
  "text: List a car": "Añadir un carro",
  "text: No cars yet. A senior mechanic lists them here.": "Aún no hay carros. Un maestro mecánico los añade aquí.",
  "text: a lead": "una pista",
  "text: Close": "Cerrar",
  "text: Loading": "Cargando",
  "text: Results": "Resultados",
  "text: Worth trying": "Vale la pena probar",
  "text: Nobody has reported on this yet.": "Nadie ha reportado esto todavía.",
  "text: A proven swap. It bolted on for everyone who tried it.": "Adaptación comprobada. A todo el que la probó le entró directo.",
  "text: It goes on, but only after machining.": "Entra, pero hay que pasarla por el torno.",
  "text: Nobody who tried it could make it fit.": "A ninguno de los que la probaron le sirvió.",
  "text: Mechanics disagree, so read each side. No lead rests on this.": "Los mecánicos no coinciden, así que lee cada versión. Ninguna pista se apoya en esto.",
  "text: Cancel": "Cancelar",
  "text: Save": "Guardar",
  "text: Donor part": "Pieza donante",
  "text: Kind": "Tipo",
  "text: What fits what": "Qué le sirve a cuál",
  "text: Press a square to read its results or add yours.": "Toca una casilla para leer sus resultados o añadir el tuyo.",
  "text: The grid appears once a senior mechanic has listed a car and a part.": "La tabla aparece cuando un maestro mecánico añade un carro y una pieza.",
  "text: Go to the parts": "Ir a las piezas",
  "text: Find a part": "Buscar una pieza",
  "text: Only disagreements": "Solo desacuerdos",
  "text: Nobody disagrees about anything.": "No hay ningún desacuerdo.",
  "text: Kinds": "Tipos",
  "text: Group the parts that do the same job. Leads stay within a kind.": "Agrupa las piezas que hacen el mismo trabajo. Las pistas no pasan de un tipo a otro.",
  "text: New kind": "Nuevo tipo",
  "text: Add": "Añadir",
  "text: Name of the kind": "Nombre del tipo",
  "text: Grid": "Tabla",
  "text: Map": "Mapa",
  "text: Leads": "Pistas",
  "text: Parts": "Piezas",
  "text: Logbook": "Bitácora",
  "text: What Fit the Old Taxi": "Qué le sirvió al almendrón",
  "text: People": "Personas",
  "text: Sign out": "Salir",
  "text: Your menu": "Tu menú",
  "text: Sign in again": "Vuelve a entrar",
  "text: I've tried it": "Ya la probé",
  "text: Two cars that took the same two parts of a kind may well take a third.": "Si a dos carros les entraron las mismas dos piezas de un tipo, puede que les entre una tercera.",
  "text: Car": "Carro",
  "text: All cars": "Todos los carros",
  "text: Leads come from parts that bolted on with nobody disagreeing. Report more results, and they'll appear here.": "Las pistas salen de piezas que entraron directo sin que nadie lo discuta. Reporta más resultados y aparecerán aquí.",
  "text: Show more": "Ver más",
  "text: Remove": "Quitar",
  "text: Edit": "Editar",
  "text: Part and car": "Pieza y carro",
  "text: Result": "Resultado",
  "text: Note": "Nota",
  "text: Mechanic": "Mecánico",
  "text: When": "Cuándo",
  "text: Every result and its note, from the newest.": "Cada resultado con su nota, desde el más reciente.",
  "text: Only mine": "Solo los míos",
  "text: No results yet.": "Aún no hay resultados.",
  "text: Map of swaps": "Mapa de adaptaciones",
  "text: What bolts straight on, and what's worth a try.": "Lo que entra directo y lo que vale la pena probar.",
  "text: Proven swap": "Adaptación comprobada",
  "text: There's nothing to draw until parts are listed and tried.": "No hay nada que dibujar hasta que se añadan piezas y se prueben.",
  "text: Lead": "Pista",
  "text: Mechanics disagree": "No hay acuerdo",
  "text: not tried": "sin probar",
  "text: Bolted on": "Entró directo",
  "text: Needed machining": "Llevó torno",
  "text: Wouldn't fit": "No sirvió",
  "text: Your result is saved.": "Se guardó tu resultado.",
  "text: Save my result": "Guardar mi resultado",
  "text: How did it go when you tried it?": "¿Cómo te fue cuando la probaste?",
  "text: Note for the next mechanic": "Nota para el próximo mecánico",
  "text: Measurements, what you cut, what to watch for…": "Medidas, qué rebajaste, con qué hay que tener cuidado…",
  "text: Change my result": "Cambiar mi resultado",
  "text: Withdraw your result and its note?": "¿Retirar tu resultado y su nota?",
  "text: Withdraw": "Retirar",
  "text: Withdraw my result": "Retirar mi resultado",
  "text: New part": "Nueva pieza",
  "text: Donor vehicle": "Vehículo donante",
  "text: Name of the part": "Nombre de la pieza",
  "text: Alternator, 55 A": "Alternador, 55 A",
  "text: Kind of part": "Tipo de pieza",
  "text: Choose…": "Elige…",
  "text: Edit the part": "Editar la pieza",
  "text: Mechanics have reported on this part, so it can't be renamed.": "Ya hay resultados de esta pieza, así que no se le puede cambiar el nombre.",
  "text: Donor parts": "Piezas donantes",
  "text: What we take from other vehicles.": "Lo que sacamos de otros vehículos.",
  "text: List a part": "Añadir una pieza",
  "text: Donor": "Donante",
  "text: Part": "Pieza",
  "text: Cars it's proven on": "Carros comprobados",
  "text: Changes": "Cambios",
  "text: No parts yet. A senior mechanic adds a kind first, and then its parts.": "Aún no hay piezas. Un maestro mecánico añade primero un tipo, y luego sus piezas.",
  "text: Enable": "Activar",
  "text: Disable": "Desactivar",
  "site/src/words.Say.ask_to_disable: Disable {name}?": "¿Desactivar a {name}?",
  "text: Their spares, holds and open invitations go for good. Their results stay.": "Sus repuestos, apartados e invitaciones pendientes se quitan para siempre. Sus resultados se quedan.",
  "text: Withdraw the invitation": "Retirar la invitación",
  "text: The invitation is on its way.": "La invitación va en camino.",
  "text: Invite someone": "Invitar a alguien",
  "text: Their name": "Su nombre",
  "text: Their email": "Su correo",
  "text: Their role": "Su función",
  "text: An admin can demote or disable any other admin, including you.": "Un administrador puede bajar de rango o desactivar a cualquier otro, incluso a ti.",
  "text: Invite": "Invitar",
  "text: If you disable someone who has left, their results stay. Their spares and holds go.": "Si desactivas a alguien que se fue, sus resultados se quedan. Sus repuestos y apartados se quitan.",
  "text: Invited": "Invitado",
  "text: Disabled": "Desactivado",
  "text: Senior mechanic": "Maestro mecánico",
  "text: Admin": "Administrador",
  "text: Report a result": "Reportar un resultado",
  "text: What did you try?": "¿Qué probaste?",
  "text: Continue": "Seguir",
  "text: Type a few letters": "Escribe unas letras",
  "text: Forgot your password?": "¿Olvidaste tu contraseña?",
  "text: Email": "Correo",
  "text: Send a link": "Enviar un enlace",
  "text: If that address has an account, a link is on its way. We send at most one every ten minutes. If your invitation has expired, ask to be invited again.": "Si esa dirección tiene cuenta, el enlace va en camino. Enviamos uno cada diez minutos como máximo. Si tu invitación venció, pide otra.",
  "text: Back": "Volver",
  "text: Choose a password": "Elige una contraseña",
  "text: Your password has been set.": "Se guardó tu contraseña.",
  "text: Sign in with it": "Entrar con ella",
  "text: Password": "Contraseña",
  "text: Set password": "Guardar la contraseña",
  "text: Get a new link": "Pedir otro enlace",
  "text: Welcome": "Bienvenido",
  "text: Sign in": "Entrar",
  "text: Your session has ended.": "Tu sesión terminó.",
  "text: Continue as a visitor": "Seguir como visitante",
  "text: Your account may have been created. If you can't sign in, try again.": "Puede que tu cuenta se haya creado. Si no puedes entrar, inténtalo de nuevo.",
  "text: Name": "Nombre",
  "text: We've emailed you a code.": "Te enviamos un código por correo.",
  "text: Code": "Código",
  "text: Join": "Unirme",
  "text: Proven swaps": "Adaptaciones comprobadas",
  "text: No swap of this kind is proven yet.": "Aún no hay adaptaciones comprobadas de este tipo.",
  "text: Press a car or a part to follow its lines.": "Toca un carro o una pieza para seguir sus líneas.",
  "text: Havana's mechanics share which parts bolted on, which needed the lathe, and what's worth trying next.": "Los mecánicos de La Habana comparten qué piezas entraron directo, cuáles llevaron torno y qué vale la pena probar.",
  "text: New here? Ask a senior mechanic to invite you.": "¿Primera vez? Pídele una invitación a un maestro mecánico.",
  "text: No matches": "Sin coincidencias",
  "text: Suggestions": "Sugerencias",
  "text: OK": "Aceptar",
  "text: Notifications": "Avisos",
  "text: This browser is too old for this page, so parts of it may not work.": "Este navegador es muy viejo para esta página, y puede que algunas partes no funcionen.",
  "text: A password has to be 1 to 4,096 bytes.": "Una contraseña debe tener de 1 a 4096 bytes.",
  "text: A service that this site needs isn't available. Please try again.": "Un servicio que este sitio necesita no está disponible. Inténtalo de nuevo.",
  "text: Mechanics have reported on this car, so it can't be removed.": "Ya hay resultados de este carro, así que no se puede quitar.",
  "text: Mechanics have reported on this part, so it can't be removed.": "Ya hay resultados de esta pieza, así que no se puede quitar.",
  "text: Sign in again first.": "Primero vuelve a entrar.",
  "text: Type the name in Latin letters, with no symbols or hidden characters.": "Escribe el nombre con letras latinas, sin símbolos ni caracteres ocultos.",
  "text: That name has a hidden character. Type it again, without pasting.": "Ese nombre tiene un carácter oculto. Escríbelo de nuevo, sin pegarlo.",
  "text: Someone else goes by that name.": "Otra persona ya usa ese nombre.",
  "text: Someone used to go by that name.": "Otra persona usaba ese nombre antes.",
  "text: That account has been disabled.": "Esa cuenta está desactivada.",
  "text: That account needs a code to sign in, and this page can't take one.": "Esa cuenta necesita un código para entrar, y esta página no lo admite.",
  "text: That car is already listed.": "Ese carro ya está en la lista.",
  "text: That code is wrong or has expired.": "Ese código está mal o venció.",
  "text: That didn't go through, because this has changed since you saw it. Please check it and try again.": "No se hizo, porque esto cambió desde que lo viste. Revísalo e inténtalo de nuevo.",
  "text: That email address already has an account. If it's yours, sign in.": "Ese correo ya tiene cuenta. Si es tuya, entra con ella.",
  "text: That isn't a valid email address.": "Ese correo no es válido.",
  "text: That isn't a valid name or email address.": "Ese nombre o correo no es válido.",
  "text: That isn't your current password.": "Esa no es tu contraseña actual.",
  "text: That isn't your password.": "Esa no es tu contraseña.",
  "text: That kind is already listed.": "Ese tipo ya está en la lista.",
  "text: That kind of part is no longer listed.": "Ese tipo de pieza ya no está en la lista.",
  "text: That kind still has parts. Move them to another kind first.": "Ese tipo todavía tiene piezas. Pásalas primero a otro.",
  "text: That name or email address already has an account.": "Ese nombre o correo ya tiene cuenta.",
  "text: That name or email address already has an account. If it's yours, sign in.": "Ese nombre o correo ya tiene cuenta. Si es tuya, entra con ella.",
  "text: That part is already listed for this donor.": "Esa pieza de ese donante ya está en la lista.",
  "text: That part is no longer listed.": "Esa pieza ya no está en la lista.",
  "text: That password is too common.": "Esa contraseña es demasiado común.",
  "text: The password can't be the name that you sign in with.": "La contraseña no puede ser el nombre con el que entras.",
  "text: The password is too long. It can be at most {count} bytes.": "La contraseña es muy larga. Puede tener hasta {count} bytes.",
  "text: The password is too long. It can have at most {count} characters.": "La contraseña es muy larga. Puede tener hasta {count} caracteres.",
  "text: The password is too short. It needs at least {count} characters.": "La contraseña es muy corta. Necesita al menos {count} caracteres.",
  "text: There have been too many attempts. Try again later.": "Ha habido demasiados intentos. Inténtalo más tarde.",
  "text: This link has been used or has expired.": "Este enlace ya se usó o venció.",
  "text: This site can't send email yet.": "Este sitio todavía no puede enviar correos.",
  "text: This site has no room to save that. Please try again later.": "Este sitio no tiene espacio para guardar eso. Inténtalo más tarde.",
  "text: Those details don't match an account.": "Esos datos no coinciden con ninguna cuenta.",
  "text: You aren't allowed to do that.": "No tienes permiso para hacer eso.",
  "text: You don't have enough storage left for that.": "No te queda espacio para eso.",
  "text: You have no result for this part on this car.": "No tienes ningún resultado de esta pieza en este carro.",
  "text: You need an invitation to join.": "Necesitas una invitación para unirte.",
  "text: You sign in with your organization's account, so you can't add another way to sign in.": "Entras con la cuenta de tu organización, así que no puedes añadir otra forma de entrar.",
  "text: You've already been invited. To choose a password, open the link in your invitation. If that's lost or has expired, ask to be invited again.": "Ya te invitaron. Para elegir una contraseña, abre el enlace de tu invitación. Si se perdió o venció, pide otra.",
  "text: You've already reported on this. Change that result instead.": "Ya reportaste esto. Cambia ese resultado.",
  "text: Your account has been created. Please sign in.": "Se creó tu cuenta. Ya puedes entrar.",
  "text: The form that you sent before this page loaded was saved.": "El formulario que enviaste antes de cargar esta página se guardó.",
  "text: You removed a row.": "Quitaste una fila.",
  "text: This wasn't sent, because you've continued it in another tab.": "Esto no se envió, porque lo continuaste en otra pestaña.",
  "text: This device can't store all of your changes, so keep this page open.": "Este equipo no puede almacenar todos tus cambios, así que deja la página abierta.",
  "text: This wasn't sent, because what you sent before may have been saved.": "Esto no se envió, porque puede que lo que enviaste antes se haya guardado.",
  "text: These couldn't be put back:": "Esto no se pudo recuperar:",
  "text: It was saved": "Sí se guardó",
  "text: It wasn't saved": "No se guardó",
  "text: Continue here": "Seguir aquí",
  "text: Discard all of your changes, including the ones that you've just made?": "¿Descartar todos tus cambios, incluso los que acabas de hacer?",
  "text: Keep them": "Conservarlos",
  "text: Discard": "Descartar",
  "text: Discard them all": "Descartarlos todos",
  "text: You typed this earlier, and it hasn't been saved.": "Escribiste esto antes, y no se ha guardado.",
  "text: This page is finding out whether this was saved.": "La página está comprobando si esto se guardó.",
  "text: This may already have been saved. Please check once you have a connection, and then say which.": "Puede que esto ya se haya guardado. Revísalo cuando tengas conexión, y luego di si fue así.",
  "text: This wasn't saved. Please send it again.": "Esto no se guardó. Envíalo de nuevo.",
  "text: You typed this in another tab, and it hasn't been saved.": "Escribiste esto en otra pestaña, y no se ha guardado.",
  "text: Another tab is sending this.": "Otra pestaña está enviando esto.",
  "text: You don't have permission to do that.": "No tienes permiso para hacer eso.",
  "text: That account may be in use, so it can't be withdrawn.": "Puede que esa cuenta ya esté en uso, así que no se puede retirar la invitación.",
  "text: There's nothing here.": "Aquí no hay nada.",
  "text: You can have up to 100 open invitations. Withdraw one first.": "Puedes tener hasta 100 invitaciones pendientes. Retira una primero.",
  "text: Enter a number from 1 to 99.": "Escribe un número del 1 al 99.",
  "text: Keep the note to 200 characters.": "La nota no puede pasar de 200 caracteres.",
  "text: You have no spares of this part.": "No tienes repuestos de esta pieza.",
  "text: You've already recorded spares of this part. Change those instead.": "Ya anotaste repuestos de esta pieza. Cambia esos.",
  "text: Someone has spares of this part, so it can't be renamed.": "Alguien tiene repuestos de esta pieza, así que no se le puede cambiar el nombre.",
  "text: Someone has spares of this part, so it can't be removed.": "Alguien tiene repuestos de esta pieza, así que no se puede quitar.",
  "site/src/words.Say.count_spares: {count, plural, one {# spare} other {# spares}}": "{count, plural, one {# repuesto} other {# repuestos}}",
  "site/src/words.Say.has_spares: {name} has {count, plural, one {# spare} other {# spares}}": "{name} tiene {count, plural, one {# repuesto} other {# repuestos}}",
  "text: My spares": "Mis repuestos",
  "text: Everyone sees what you record here, under your name.": "Todos ven lo que anotas aquí, con tu nombre.",
  "text: Record spares": "Anotar repuestos",
  "text: What you have": "Lo que tienes",
  "text: You haven't recorded any spares.": "No has anotado ningún repuesto.",
  "text: What do you have?": "¿Qué tienes?",
  "text: Change your spares": "Cambiar tus repuestos",
  "text: How many you have": "Cuántos tienes",
  "text: Where and when to collect it": "Dónde y cuándo recogerlo",
  "site/src/words.Say.has_free: {name} has {count} free": "{name} tiene {count, plural, one {# libre} other {# libres}}",
  "site/src/words.Say.partners: {count, plural, one {Partner} other {Partners}}: {names}": "{count, plural, one {Carro afín} other {Carros afines}}: {names}",
  "text: Choose a car and a kind of part.": "Elige un carro y un tipo de pieza.",
  "text: Loading the list…": "Cargando la lista…",
  "text: The list couldn't be loaded. It will appear when the connection is back.": "No se pudo cargar la lista. Aparecerá cuando vuelva la conexión.",
  "text: This car has no option of this kind yet: no part known to go on it, and no lead.": "Este carro aún no tiene opciones de este tipo: ni piezas que se sepa que le entran, ni pistas.",
  "text: None of this car's options has a free spare.": "Ninguna de las opciones para este carro tiene un repuesto libre.",
  "text: Other spares of this kind are listed below.": "Más abajo hay otros repuestos de este tipo.",
  "text: Other spares of this kind": "Otros repuestos de este tipo",
  "text: These aren't options: they're untried on this car, and aren't leads.": "No son opciones: nadie los ha probado en este carro, y no son pistas.",
  "site/src/words.Say.proven_on: {count, plural, =0 {Proven on no car} one {Proven on # car} other {Proven on # cars}}": "{count, plural, =0 {Sin comprobar en ningún carro} one {Comprobada en # carro} other {Comprobada en # carros}}",
  "text: Reported not to fit": "Reportaron que no sirve",
  "text: Disputed: bolted on or needed machining": "En discusión: entró directo o llevó torno",
  "text: No free spare": "Ningún repuesto libre",
  "text: Find": "Buscar",
  "text: Spares": "Repuestos",
  "text: You already hold one of these for this car.": "Ya tienes uno de estos apartado para este carro.",
  "text: That spare is gone.": "Ese repuesto ya no está libre.",
  "text: You can have up to ten holds. Cancel one first.": "Puedes tener hasta diez apartados. Cancela uno primero.",
  "text: That hold has ended.": "Ese apartado ya terminó.",
  "text: That part is reported not to fit this car.": "Reportaron que esa pieza no le sirve a este carro.",
  "text: More than that are held. Cancel a hold first.": "Hay más apartados que eso. Cancela uno primero.",
  "text: Someone holds one of these, so they can't be removed.": "Alguien tiene uno de estos apartado, así que no se pueden quitar.",
  "text: A spare is held for this car, so it can't be renamed.": "Hay un repuesto apartado para este carro, así que no se le puede cambiar el nombre.",
  "text: A spare is held for this car, so it can't be removed.": "Hay un repuesto apartado para este carro, así que no se puede quitar.",
  "site/src/words.Say.held_by: Held by {name} for the {car}": "Apartado por {name} para el {car}",
  "site/src/words.Say.held_from: From {name}, for the {car}": "De {name}, para el {car}",
  "site/src/words.Say.ends_at: Ends {time}": "Vence el {time}",
  "site/src/words.Say.reported_not_to_fit: This part is reported not to fit the {car}.": "Reportaron que esta pieza no le sirve al {car}.",
  "text: Hold one": "Apartar uno",
  "text: It's held for you for 48 hours.": "Queda apartado para ti por 48 horas.",
  "site/src/words.Say.held_for: One {part} is held for you for 48 hours, for the {car}.": "Un repuesto de {part} queda apartado para ti por 48 horas, para el {car}.",
  "text: You're holding one for this car.": "Tienes uno apartado para este carro.",
  "text: Cancel the hold": "Cancelar el apartado",
  "text: What you're holding": "Lo que tienes apartado",
  "text: You aren't holding any spares.": "No tienes ningún repuesto apartado.",
  "site/src/words.Say.ask_if_handed_over: Did you hand one {part} to {name}? You'll have one fewer.": "¿Le entregaste a {name} un repuesto de {part}? Te quedará uno menos.",
  "text: Only its owner can hand a spare over.": "Solo su dueño puede entregar un repuesto.",
  "text: How did it fit?": "¿Cómo le entró?",
  "text: Handed over": "Entregado",
  "text: Yes, handed over": "Sí, lo entregué"
}
